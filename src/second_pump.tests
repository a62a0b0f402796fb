// Where the spare is sent, with the sample tables. couplings.tests and weight.tests have more.
import ./samples { reply_to }

// One pump would need 50 + 75 + 0.434 * 750 = 450.5 psi. Each 100 feet costs 13.35, so at 1600 the
// first pump needs 213.6 + 20 for the intake, and the second needs 186.9 + 50.
test "a hill that's too high for one pump gets a second, at the coupling that evens the work" {
  expect reply_to(["PLAN 7 portable", "hose pump top 1 3000 750", "nozzle top tip-10 open"]) == [
    "SECOND-PUMP 7",
    "pump portable set=234 gpm=10 reserve=101",
    "pump2 portable set=237 gpm=10 reserve=118",
    "place between pump top distance=1600 height=400",
    "weakest top",
    "hose pump pump2 gpm=10 friction=40 peak=234",
    "hose pump2 top gpm=10 friction=35 peak=237",
    "nozzle top gpm=10 psi=50 gate=0",
  ]
}

// The high branch needs 206 psi from a lone pump, which would burst the thin hose in the gully.
test "a second pump on the high branch spares a low one" {
  lines = reply_to([
    "PLAN 7 portable mini",
    "hose pump gully 0.75 300 -200",
    "hose pump top 1 1000 300",
    "nozzle gully mop-5 open",
    "nozzle top tip-10 open",
  ])
  expect lines[..4] == [
    "SECOND-PUMP 7",
    "pump portable set=104 gpm=15 reserve=218",
    "pump2 mini set=206 gpm=10 reserve=8",
    "place between pump top distance=0 height=0",
  ]
}

// Both branches need 198 psi, and each pump can add 100.
test "a second pump that has to feed both branches goes at their junction" {
  lines = reply_to([
    "PLAN 7 mini",
    "hose pump left 1 700 300",
    "hose pump right 1 700 300",
    "nozzle left tip-10 open",
    "nozzle right tip-10 open",
  ])
  expect lines[1..4]
    == ["pump mini set=99 gpm=20 reserve=1", "pump2 mini set=198 gpm=20 reserve=1", "place at pump"]
}

// The last 1600 feet fall 357.09 feet and lose 160 psi, so the second pump needs 105.02.
test "a second pump that's between two whole feet of height leaves no nozzle short" {
  lines = reply_to(["PLAN 7 mini", "hose pump a 1 2200 -491", "nozzle a fog-20 open"])
  expect lines[2].starts_with("pump2 mini set=106 ")
  expect lines[3] == "place between pump a distance=600 height=-133"
}

// It stands at 517.65 feet, so set to 116 it would put 200.04 psi in a hose rated for 200.
test "a second pump that's between two whole feet of height bursts no hose" {
  lines = reply_to([
    "PLAN 7 portable",
    "hose pump wye 1 1700 550",
    "hose wye top 1 200 650",
    "hose wye gully 0.75 400 324",
    "nozzle top tip-10 open",
    "nozzle gully mop-5 shut",
  ])
  expect lines[2].starts_with("pump2 portable set=115 ")
  expect lines[3] == "place between pump wye distance=1600 height=517"
}

test "a layout isn't refused for a fraction of a foot that isn't there" {
  lines = reply_to([
    "PLAN 7 engine mini",
    "hose pump a 1 999 189",
    "hose a b 1.5 300 220",
    "nozzle b tip-30 open",
  ])
  expect lines[0] == "SECOND-PUMP 7"
}
