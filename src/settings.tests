// Which settings the pumps get, with the sample tables.
import ./samples { reply_to }

test "a line that gravity can feed has a setting of 0" {
  lines = reply_to(["PLAN 7 mini", "hose pump a 1 400 -200", "nozzle a tip-10 open"])
  expect lines[1] == "pump mini set=0 gpm=10 reserve=110"
  expect lines[4] == "nozzle a gpm=10 psi=76 gate=26"
}

test "of settings that leave the same margin, the first pump gets the lowest" {
  expect reply_to([
    "PLAN 7 portable",
    "hose pump bench 1 500 233",
    "hose bench knob 1.5 400 399",
    "hose knob top 1.5 200 472",
    "nozzle top tip-30 open",
  ])
    == [
      "SECOND-PUMP 7",
      "pump portable set=191 gpm=30 reserve=89",
      "pump2 portable set=216 gpm=30 reserve=84",
      "place between pump bench distance=400 height=186",
      "weakest top",
      "hose pump pump2 gpm=30 friction=90 peak=191",
      "hose pump2 bench gpm=30 friction=23 peak=216",
      "hose bench knob gpm=30 friction=13 peak=196",
      "hose knob top gpm=30 friction=7 peak=124",
      "nozzle top gpm=30 psi=50 gate=0",
    ]
}

test "a second pump that already gets enough pressure is set to 0" {
  expect reply_to([
    "PLAN 8 portable",
    "hose pump wye 1.5 100 0",
    "hose wye camp 0.75 50 0",
    "hose wye bench 1.5 1000 100",
    "hose wye knob 1 1000 200",
    "hose bench ridge 1.5 1500 600",
    "hose bench flank 1 100 100",
    "nozzle camp mop-5 open",
    "nozzle knob tip-10 open",
    "nozzle ridge tip-10 shut",
    "nozzle flank tip-10 open",
  ])
    == [
      "SECOND-PUMP 8",
      "pump portable set=165 gpm=25 reserve=130",
      "pump2 portable set=0 gpm=10 reserve=335",
      "place between wye bench distance=0 height=0",
      "weakest knob",
      "hose pump wye gpm=25 friction=3 peak=165",
      "hose wye camp gpm=5 friction=2 peak=165",
      "hose wye pump2 gpm=10 friction=0 peak=165",
      "hose pump2 bench gpm=10 friction=4 peak=261",
      "hose wye knob gpm=10 friction=25 peak=165",
      "hose bench ridge gpm=0 friction=0 peak=217",
      "hose bench flank gpm=10 friction=3 peak=217",
      "nozzle camp gpm=5 psi=161 gate=131",
      "nozzle knob gpm=10 psi=50 gate=0",
      "nozzle flank gpm=10 psi=112 gate=62",
    ]
}
