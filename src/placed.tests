// Whole requests with placed pumps and their replies, with the sample tables.
import ./samples { reply_to }

test "a pump that's in place stays there when the line grows" {
  expect reply_to([
    "PLAN 1 portable",
    "hose pump top 1 3300 825",
    "nozzle top tip-10 open",
    "placed bench portable between pump top distance=1600",
  ])
    == [
      "APPROVED 1",
      "pump portable set=234 gpm=10 reserve=101",
      "placed bench portable set=277 gpm=10 reserve=78",
      "weakest top",
      "hose pump bench gpm=10 friction=40 peak=234",
      "hose bench top gpm=10 friction=43 peak=277",
      "nozzle top gpm=10 psi=50 gate=0",
    ]
}

test "a third pump goes at a coupling that's counted from the placed one" {
  expect reply_to([
    "PLAN 2 portable",
    "hose pump top 1.5 5000 1200",
    "nozzle top fog-20 open",
    "placed road portable between pump top distance=1750",
  ])
    == [
      "SECOND-PUMP 2",
      "pump portable set=227 gpm=20 reserve=83",
      "placed road portable set=257 gpm=20 reserve=73",
      "pump2 portable set=248 gpm=20 reserve=82",
      "place between pump top distance=3750 height=900",
      "weakest top",
      "hose pump road gpm=20 friction=25 peak=227",
      "hose road pump2 gpm=20 friction=28 peak=257",
      "hose pump2 top gpm=20 friction=18 peak=248",
      "nozzle top gpm=20 psi=100 gate=0",
    ]
}

test "placed pumps are listed in the request's order, and hoses in the line's" {
  expect reply_to([
    "PLAN 2 portable",
    "hose pump top 1.5 5000 1200",
    "nozzle top fog-20 open",
    "placed rock portable between pump top distance=3750",
    "placed road portable between pump top distance=1750",
  ])
    == [
      "APPROVED 2",
      "pump portable set=227 gpm=20 reserve=83",
      "placed rock portable set=248 gpm=20 reserve=82",
      "placed road portable set=257 gpm=20 reserve=73",
      "weakest top",
      "hose pump road gpm=20 friction=25 peak=227",
      "hose road rock gpm=20 friction=28 peak=257",
      "hose rock top gpm=20 friction=18 peak=248",
      "nozzle top gpm=20 psi=100 gate=0",
    ]
}

test "a pump on a shut branch is set to 0, and its valve still counts" {
  expect reply_to([
    "PLAN 3 portable",
    "hose pump wye 1.5 100 0",
    "hose wye camp 0.75 50 0",
    "hose wye ridge 1.5 2000 600",
    "nozzle camp mop-5 open",
    "nozzle ridge tip-10 shut",
    "placed mid portable between wye ridge distance=1000",
  ])
    == [
      "APPROVED 3",
      "pump portable set=32 gpm=5 reserve=315",
      "placed mid portable set=0 gpm=0 reserve=360",
      "weakest camp",
      "hose pump wye gpm=5 friction=1 peak=131",
      "hose wye camp gpm=5 friction=2 peak=131",
      "hose wye mid gpm=0 friction=0 peak=131",
      "hose mid ridge gpm=0 friction=0 peak=131",
      "nozzle camp gpm=5 psi=30 gate=0",
    ]
  expect reply_to([
    "PLAN 3 portable",
    "hose pump wye 1.5 100 0",
    "hose wye camp 0.75 50 0",
    "hose wye ridge 1.5 2000 600",
    "nozzle camp mop-5 open",
    "nozzle ridge tip-10 shut",
  ])[0] == "SECOND-PUMP 3"
}

test "the first pump is turned up to spare a small one on a branch" {
  expect reply_to([
    "PLAN 4 portable",
    "hose pump wye 1.5 1000 100",
    "hose wye left 1 1500 500",
    "hose wye right 1 1500 500",
    "nozzle left tip-10 open",
    "nozzle right tip-10 open",
    "placed l mini between wye left distance=700",
    "placed r portable between wye right distance=700",
  ])
    == [
      "APPROVED 4",
      "pump portable set=254 gpm=20 reserve=56",
      "placed l mini set=163 gpm=10 reserve=45",
      "placed r portable set=163 gpm=10 reserve=270",
      "weakest left",
      "hose pump wye gpm=20 friction=14 peak=254",
      "hose wye l gpm=10 friction=18 peak=211",
      "hose l left gpm=10 friction=20 peak=163",
      "hose wye r gpm=10 friction=18 peak=211",
      "hose r right gpm=10 friction=20 peak=163",
      "nozzle left gpm=10 psi=50 gate=0",
      "nozzle right gpm=10 psi=50 gate=0",
    ]
}

test "two pumps side by side share the flow" {
  expect reply_to([
    "PLAN 5 portable",
    "hose pump top 2.5 1000 200",
    "nozzle top fog-60 open",
    "placed twin portable beside pump",
  ])
    == [
      "APPROVED 5",
      "pump portable set=195 gpm=30 reserve=85",
      "placed twin portable set=195 gpm=30 reserve=85",
      "weakest top",
      "hose pump top gpm=60 friction=8 peak=195",
      "nozzle top gpm=60 psi=100 gate=0",
    ]
}

test "a weak pump beside the first takes no flow" {
  lines = reply_to([
    "PLAN 5 portable",
    "hose pump top 2.5 1000 200",
    "nozzle top tip-10 open",
    "placed twin mini beside pump",
  ])
  expect lines[..3] == [
    "APPROVED 5",
    "pump portable set=142 gpm=10 reserve=193",
    "placed twin mini set=0 gpm=0 reserve=120",
  ]
}

test "a strong pump beside a weak first one runs alone" {
  lay: List<Str> = [
    "PLAN 3 mini",
    "hose pump top 1.5 1000 300",
    "nozzle top fog-20 open",
    "placed big engine beside pump",
  ]
  expect reply_to(lay) == [
    "APPROVED 3",
    "pump mini set=0 gpm=0 reserve=120",
    "placed big engine set=245 gpm=20 reserve=145",
    "weakest top",
    "hose pump top gpm=20 friction=14 peak=245",
    "nozzle top gpm=20 psi=100 gate=0",
  ]
  expect reply_to(lay + ["gauge 10"])[1..3]
    == ["pump mini set=0 gpm=0 reserve=120", "placed big engine set=250 gpm=20 reserve=140"]
}

test "so does a strong spare" {
  expect reply_to(["PLAN 4 mini engine", "hose pump top 2.5 1000 200", "nozzle top fog-60 open"])
    == [
      "SECOND-PUMP 4",
      "pump mini set=0 gpm=0 reserve=120",
      "pump2 engine set=195 gpm=60 reserve=175",
      "place beside pump",
      "weakest top",
      "hose pump top gpm=60 friction=8 peak=195",
      "nozzle top gpm=60 psi=100 gate=0",
    ]
}

test "a refusal doesn't blame a first pump that takes no flow" {
  expect reply_to([
    "PLAN 5 mini",
    "hose pump top 1.5 5000 1200",
    "nozzle top fog-20 open",
    "placed big engine beside pump",
  ])
    == [
      "REFUSED 5",
      "pump-short engine gpm=20 needs=691 gives=390 name=big",
      "hose-bursts pump top peak=691 rated=300",
    ]
}

fn steep_climb(placed: Str) -> List<Text> {
  reply_to([
    "PLAN 6 portable mini",
    "hose pump road 1.5 1000 200",
    "hose road top 1.5 4000 1200",
    "nozzle top fog-20 open",
    "placed {placed}",
  ])
}

test "a refusal says what a placed pump would have to add" {
  expect steep_climb("low mini at road") == [
    "REFUSED 6",
    "pump-short mini gpm=20 needs=580 gives=100 name=low",
    "hose-bursts road top peak=590 rated=300",
  ]
}

test "a pump at a nozzle, at no place or with a point's name is invalid" {
  placed = each(
    "low mini at top",
    "low mini at creek",
    "low mini between pump top distance=500",
    "low mini between pump road distance=1000",
    "top mini at road",
  )
  expect steep_climb(placed)[0] == "INVALID 6"
}

test "a placed pump's missing model is named once, after the first pump's and the spare's" {
  expect steep_climb("low mark-9 at road") == ["UNKNOWN 6", "pump mark-9"]
  expect reply_to([
    "PLAN 6 steam hand",
    "placed a mark-9 at pump",
    "hose pump top 3 100 0",
    "nozzle top tip-10 open",
    "placed b hand beside pump",
    "placed c mark-9 between pump top distance=0",
  ]) == ["UNKNOWN 6", "pump steam", "pump hand", "pump mark-9", "hose 3"]
}

// The first pump has to give 14 + 86.8 + 10 psi. Then low needs 28 + 217 + 10, and gets 10.2.
test "a refusal lists the first pump, the others in the request's order, and then the hoses" {
  expect reply_to([
    "PLAN 7 mini",
    "hose pump road 1.5 1000 200",
    "hose road top 1.5 4000 1200",
    "nozzle top fog-20 open",
    "placed high mini between road top distance=2000",
    "placed low mini at road",
  ])
    == [
      "REFUSED 7",
      "pump-short mini gpm=20 needs=111 gives=100",
      "pump-short mini gpm=20 needs=335 gives=100 name=high",
      "pump-short mini gpm=20 needs=245 gives=100 name=low",
      "hose-bursts high top peak=345 rated=300",
    ]
}

test "a pump that could be left stopped still has to pass the flow, as a split hose does" {
  (kind, obstacle) = each(("2.5", "pump-flow mini gpm=60 name=x"), ("1", "hose-flow pump x gpm=60"))
  expect reply_to([
    "PLAN 7 engine",
    "hose pump a {kind} 100 0",
    "nozzle a fog-60 open",
    "placed x mini between pump a distance=0",
  ]) == ["REFUSED 7", obstacle]
}

fn pump_on_ridge(id: Int, length: Int, ridge: Int, top: Int) -> List<Text> {
  reply_to([
    "PLAN {id} mini",
    "hose pump ridge 1.5 {length} {ridge}",
    "hose ridge top 1.5 500 {top}",
    "nozzle top tip-10 open",
    "placed a portable at ridge",
  ])
}

// Less than 1 psi reaches the ridge, and the fall does the rest.
test "a stopped pump needs no pressure at its intake" {
  expect pump_on_ridge(7, length: 500, ridge: 220, top: 50) == [
    "APPROVED 7",
    "pump mini set=98 gpm=10 reserve=12",
    "placed a portable set=0 gpm=10 reserve=335",
    "weakest top",
    "hose pump ridge gpm=10 friction=2 peak=98",
    "hose ridge top gpm=10 friction=2 peak=77",
    "nozzle top gpm=10 psi=72 gate=22",
  ]
}

test "one that has to run still does" {
  expect pump_on_ridge(7, length: 500, ridge: 220, top: 200)[..5] == [
    "SECOND-PUMP 7",
    "pump mini set=59 gpm=10 reserve=51",
    "placed a portable set=44 gpm=10 reserve=311",
    "pump2 mini set=118 gpm=10 reserve=51",
    "place at pump",
  ]
}

// To stop, it would need 0, 8.6 or 52 psi. Its intake needs 20, and the climb to it costs 264.4.
test "a refusal feeds a pump the lesser of its intake's need and what would let it stop" {
  (top, needs) = each((430, 265), (500, 273), (600, 285))
  expect pump_on_ridge(8, length: 1000, ridge: 600, top: top)
    == ["REFUSED 8", "pump-short mini gpm=10 needs={needs} gives=110"]
}

test "two pumps side by side that can't carry the flow are refused for the first one's table" {
  expect reply_to([
    "PLAN 7 mini",
    "hose pump a 1.5 100 0",
    "hose pump b 1.5 100 0",
    "nozzle a fog-60 open",
    "nozzle b fog-60 open",
    "placed twin mini beside pump",
  ]) == ["REFUSED 7", "pump-flow mini gpm=120"]
}

// Each 100 feet costs 13.35 psi, so a pump is needed every 2,000 feet.
fn long_climb(pumps: Int) -> List<Text> {
  feet = 2000 * (pumps + 2)
  var lines: List<Text> = [
    "PLAN 7 portable",
    "hose pump top 1 {feet - 400} {(feet - 400) / 4}",
    "nozzle top tip-10 open",
  ]
  for at in 1..=pumps {
    lines.push("placed p{at} portable between pump top distance={2000 * at}")
  }

  reply_to(lines.map(line => line[..]))
}

test "with seven pumps placed an eighth is proposed, but with eight nothing is" {
  expect long_climb(7).has("place between pump top distance=15900 height=3975")
  expect long_climb(8)[0] == "REFUSED 7"
}

test "README.md's lay grows to three pumps" {
  lay: List<Str> = [
    "PLAN 8 portable",
    "hose pump top 1 4800 1200",
    "nozzle top tip-10 open",
    "placed bench portable between pump top distance=1600",
  ]
  expect reply_to(lay)[..5] == [
    "SECOND-PUMP 8",
    "pump portable set=234 gpm=10 reserve=101",
    "placed bench portable set=247 gpm=10 reserve=108",
    "pump2 portable set=251 gpm=10 reserve=104",
    "place between pump top distance=3300 height=825",
  ]
  expect reply_to(lay + ["placed ledge portable between pump top distance=3300"]) == [
    "APPROVED 8",
    "pump portable set=234 gpm=10 reserve=101",
    "placed bench portable set=247 gpm=10 reserve=108",
    "placed ledge portable set=251 gpm=10 reserve=104",
    "weakest top",
    "hose pump bench gpm=10 friction=40 peak=234",
    "hose bench ledge gpm=10 friction=43 peak=247",
    "hose ledge top gpm=10 friction=38 peak=251",
    "nozzle top gpm=10 psi=50 gate=0",
  ]
}
