// Which nozzle a reply calls the weakest, and the order of its lines.
import ./samples { reply_to }

// By hand, the fog nozzle needs 100 + 32 + 20 + 0.434 * 120 = 204.08 psi from the pump, and the tip
// needs 50 + 32 + 7.5 + 0.434 * 220 = 184.98. The pump gives 280 psi at 30 gpm.
test "the weakest nozzle is the one with the least to spare, and it decides the setting" {
  expect reply_to([
    "PLAN 7 portable",
    "hose pump wye 1.5 1000 150",
    "hose wye ridge 1 300 220",
    "hose wye flank 1 200 120",
    "hose wye creek 1 200 -20",
    "nozzle ridge tip-10 open",
    "nozzle flank fog-20 open",
    "nozzle creek tip-30 shut",
  ])
    == [
      "APPROVED 7",
      "pump portable set=205 gpm=30 reserve=75",
      "weakest flank",
      "hose pump wye gpm=30 friction=32 peak=205",
      "hose wye ridge gpm=10 friction=8 peak=140",
      "hose wye flank gpm=20 friction=20 peak=153",
      "hose wye creek gpm=0 friction=0 peak=214",
      "nozzle ridge gpm=10 psi=70 gate=20",
      "nozzle flank gpm=20 psi=100 gate=0",
    ]
}

test "of two equally weak nozzles, the one on the earlier hose is named" {
  expect reply_to([
    "PLAN 7 mini",
    "hose pump left 1 100 0",
    "hose pump right 1 100 0",
    "nozzle right tip-10 open",
    "nozzle left tip-10 open",
  ]).has("weakest left")
}

test "placed pumps are listed in the request's order, and hoses in the line's" {
  expect reply_to([
    "PLAN 2 portable",
    "hose pump top 1.5 5000 1200",
    "nozzle top fog-20 open",
    "placed rock portable between pump top distance=3750",
    "placed road portable between pump top distance=1750",
  ])
    == [
      "APPROVED 2",
      "pump portable set=227 gpm=20 reserve=83",
      "placed rock portable set=248 gpm=20 reserve=82",
      "placed road portable set=257 gpm=20 reserve=73",
      "weakest top",
      "hose pump road gpm=20 friction=25 peak=227",
      "hose road rock gpm=20 friction=28 peak=257",
      "hose rock top gpm=20 friction=18 peak=248",
      "nozzle top gpm=20 psi=100 gate=0",
    ]
}

test "the spare's line comes after the placed pumps', even if it goes beside the first" {
  expect reply_to([
    "PLAN 6 portable",
    "hose pump road 2.5 1000 350",
    "hose road top 2.5 1000 500",
    "nozzle top fog-60 open",
    "placed rock portable at road",
  ])
    == [
      "SECOND-PUMP 6",
      "pump portable set=222 gpm=30 reserve=58",
      "placed rock portable set=174 gpm=60 reserve=58",
      "pump2 portable set=222 gpm=30 reserve=58",
      "place beside pump",
      "weakest top",
      "hose pump road gpm=60 friction=8 peak=222",
      "hose road top gpm=60 friction=8 peak=174",
      "nozzle top gpm=60 psi=100 gate=0",
    ]
}
