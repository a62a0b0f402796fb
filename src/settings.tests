// Which settings the pumps get, with the sample tables.
import ./samples { reply_to }

test "a line that gravity can feed has a setting of 0" {
  lines = reply_to(["PLAN 7 mini", "hose pump a 1 400 -200", "nozzle a tip-10 open"])
  expect lines[1] == "pump mini set=0 gpm=10 reserve=110"
  expect lines[4] == "nozzle a gpm=10 psi=76 gate=26"
}

test "of settings that leave the same margin, the first pump gets the lowest" {
  expect reply_to([
    "PLAN 7 portable",
    "hose pump bench 1 500 233",
    "hose bench knob 1.5 400 399",
    "hose knob top 1.5 200 472",
    "nozzle top tip-30 open",
  ])
    == [
      "SECOND-PUMP 7",
      "pump portable set=191 gpm=30 reserve=89",
      "pump2 portable set=216 gpm=30 reserve=84",
      "place between pump bench distance=400 height=186",
      "weakest top",
      "hose pump pump2 gpm=30 friction=90 peak=191",
      "hose pump2 bench gpm=30 friction=23 peak=216",
      "hose bench knob gpm=30 friction=13 peak=196",
      "hose knob top gpm=30 friction=7 peak=124",
      "nozzle top gpm=30 psi=50 gate=0",
    ]
}

test "a second pump that already gets enough pressure is set to 0" {
  expect reply_to([
    "PLAN 8 portable",
    "hose pump wye 1.5 100 0",
    "hose wye camp 0.75 50 0",
    "hose wye bench 1.5 1000 100",
    "hose wye knob 1 1000 200",
    "hose bench ridge 1.5 1500 600",
    "hose bench flank 1 100 100",
    "nozzle camp mop-5 open",
    "nozzle knob tip-10 open",
    "nozzle ridge tip-10 shut",
    "nozzle flank tip-10 open",
  ])
    == [
      "SECOND-PUMP 8",
      "pump portable set=165 gpm=25 reserve=130",
      "pump2 portable set=0 gpm=10 reserve=335",
      "place between wye bench distance=0 height=0",
      "weakest knob",
      "hose pump wye gpm=25 friction=3 peak=165",
      "hose wye camp gpm=5 friction=2 peak=165",
      "hose wye pump2 gpm=10 friction=0 peak=165",
      "hose pump2 bench gpm=10 friction=4 peak=261",
      "hose wye knob gpm=10 friction=25 peak=165",
      "hose bench ridge gpm=0 friction=0 peak=217",
      "hose bench flank gpm=10 friction=3 peak=217",
      "nozzle camp gpm=5 psi=161 gate=131",
      "nozzle knob gpm=10 psi=50 gate=0",
      "nozzle flank gpm=10 psi=112 gate=62",
    ]
}

test "the first pump is turned up to spare a small one on a branch" {
  expect reply_to([
    "PLAN 4 portable",
    "hose pump wye 1.5 1000 100",
    "hose wye left 1 1500 500",
    "hose wye right 1 1500 500",
    "nozzle left tip-10 open",
    "nozzle right tip-10 open",
    "placed l mini between wye left distance=700",
    "placed r portable between wye right distance=700",
  ])
    == [
      "APPROVED 4",
      "pump portable set=254 gpm=20 reserve=56",
      "placed l mini set=163 gpm=10 reserve=45",
      "placed r portable set=163 gpm=10 reserve=270",
      "weakest left",
      "hose pump wye gpm=20 friction=14 peak=254",
      "hose wye l gpm=10 friction=18 peak=211",
      "hose l left gpm=10 friction=20 peak=163",
      "hose wye r gpm=10 friction=18 peak=211",
      "hose r right gpm=10 friction=20 peak=163",
      "nozzle left gpm=10 psi=50 gate=0",
      "nozzle right gpm=10 psi=50 gate=0",
    ]
}

fn pump_on_ridge(id: Int, length: Int, ridge: Int, top: Int) -> List<Text> {
  reply_to([
    "PLAN {id} mini",
    "hose pump ridge 1.5 {length} {ridge}",
    "hose ridge top 1.5 500 {top}",
    "nozzle top tip-10 open",
    "placed a portable at ridge",
  ])
}

// Less than 1 psi reaches the ridge, and the fall does the rest.
test "a stopped pump needs no pressure at its intake" {
  expect pump_on_ridge(7, length: 500, ridge: 220, top: 50) == [
    "APPROVED 7",
    "pump mini set=98 gpm=10 reserve=12",
    "placed a portable set=0 gpm=10 reserve=335",
    "weakest top",
    "hose pump ridge gpm=10 friction=2 peak=98",
    "hose ridge top gpm=10 friction=2 peak=77",
    "nozzle top gpm=10 psi=72 gate=22",
  ]
}

test "a pump that has to run gets the pressure that its intake needs" {
  expect pump_on_ridge(7, length: 500, ridge: 220, top: 200)[..5] == [
    "SECOND-PUMP 7",
    "pump mini set=59 gpm=10 reserve=51",
    "placed a portable set=44 gpm=10 reserve=311",
    "pump2 mini set=118 gpm=10 reserve=51",
    "place at pump",
  ]
}

// To stop, it would need 0, 8.6 or 52 psi. Its intake needs 20, and the climb to it costs 264.4.
test "a refusal feeds a pump the lesser of its intake's need and what would let it stop" {
  (top, needs) = each((430, 265), (500, 273), (600, 285))
  expect pump_on_ridge(8, length: 1000, ridge: 600, top: top)
    == ["REFUSED 8", "pump-short mini gpm=10 needs={needs} gives=110"]
}

// The mini adds under 95 psi to the 186 that reach it.
test "a pump's table limits what it adds, and not the pressure in its casing" {
  expect reply_to(["PLAN 2 portable mini", "hose pump top 1 1000 700", "nozzle top tip-10 open"])
    == [
      "SECOND-PUMP 2",
      "pump portable set=285 gpm=10 reserve=50",
      "pump2 mini set=281 gpm=10 reserve=15",
      "place between pump top distance=300 height=210",
      "weakest top",
      "hose pump pump2 gpm=10 friction=8 peak=285",
      "hose pump2 top gpm=10 friction=18 peak=281",
      "nozzle top gpm=10 psi=50 gate=0",
    ]
}
