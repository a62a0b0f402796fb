// The water above a hose, and the valves that hold it back, with the sample tables.
import ./samples { layout_of, placed, reply_to }

// Two branches leave a wye, and one of them climbs in two steps.
fn fork() -> Layout {
  layout_of([
    "PLAN 1 portable",
    "hose pump wye 1.5 1000 0",
    "hose wye knob 1.5 1000 100",
    "hose wye bench 1.5 1000 200",
    "hose bench ridge 1.5 1000 600",
    "nozzle knob tip-10 open",
    "nozzle ridge tip-10 open",
  ])
}

fn tops_in_feet(layout: Layout) -> List<Int> { water_tops(layout).map(top => top.units / 434) }

test "with no valve, every hose bears the water from the highest point" {
  expect tops_in_feet(fork()) == [600, 600, 600, 600, 600]
}

test "each valve keeps the water beyond it off the hoses before it" {
  layout = fork().with_relay(1, placed("a", "mini")).with_relay(3, placed("b", "mini"))
  expect tops_in_feet(layout) == [0, 0, 200, 200, 600]
}

test "water passes forward through a valve, but not from behind one to behind another" {
  one = fork().split(2, 0, placed("a", "mini"))
  expect tops_in_feet(one) == [600, 600, 600, 600, 600, 600]
  expect tops_in_feet(one.split(4, 0, placed("b", "mini"))) == [0, 0, 0, 100, 0, 600, 600]
}

// The summit's 600 feet of water weigh 260.4 psi at the pump, and 43.4 at the ledge.
test "a shut branch above the pump's reach needs no pressure, and bears only its own water" {
  lines = reply_to([
    "PLAN 7 mini",
    "hose pump a 1 400 0",
    "hose pump ledge 1 1000 500",
    "hose ledge summit 1 1000 600",
    "nozzle a tip-10 open",
    "nozzle summit tip-10 shut",
  ])
  expect lines[..2] == ["APPROVED 7", "pump mini set=60 gpm=10 reserve=50"]
  expect lines.has("hose pump ledge gpm=0 friction=0 peak=261")
  expect lines.has("hose ledge summit gpm=0 friction=0 peak=44")
}

fn shut_summit(ledge: Int, summit: Int) -> List<Text> {
  reply_to([
    "PLAN 7 mini",
    "hose pump a 1 400 0",
    "hose pump ledge 1 1000 {ledge}",
    "hose ledge summit 1 1000 {summit}",
    "nozzle a tip-10 open",
    "nozzle summit tip-10 shut",
  ])
}

// This hose holds 691 feet of water. One valve can split 900 feet, but not 1,500.
test "a shut branch that its own water would burst gets a valve partway up, or else is refused" {
  expect shut_summit(500, 900).has("place between pump ledge distance=700 height=350")
  expect shut_summit(1000, 1500) == [
    "REFUSED 7",
    "hose-bursts pump a peak=651 rated=300",
    "hose-bursts pump ledge peak=651 rated=300",
  ]
}

// A line that's shut but still full goes up to a ridge, and a thin hose is worked at the bottom.
fn camp_below_ridge(id: Int, height: Int) -> List<Text> {
  reply_to([
    "PLAN {id} portable",
    "hose pump wye 1.5 100 0",
    "hose wye ridge 1.5 2000 {height}",
    "hose wye camp 0.75 50 0",
    "nozzle ridge tip-10 shut",
    "nozzle camp mop-5 open",
  ])
}

test "a hose that the water in a shut branch would burst gets a valve, or else is refused" {
  expect camp_below_ridge(1, 600).has("place between wye ridge distance=600 height=180")
  expect camp_below_ridge(1, 1200) == [
    "REFUSED 1",
    "hose-bursts pump wye peak=521 rated=300",
    "hose-bursts wye ridge peak=521 rated=300",
    "hose-bursts wye camp peak=521 rated=200",
  ]
}

// 460 feet of water weigh 199.64 psi, and 461 weigh 200.074.
test "the water above a hose counts in its peak, and doesn't help to serve a nozzle" {
  expect camp_below_ridge(2, 460) == [
    "APPROVED 2",
    "pump portable set=32 gpm=5 reserve=315",
    "weakest camp",
    "hose pump wye gpm=5 friction=1 peak=200",
    "hose wye ridge gpm=0 friction=0 peak=200",
    "hose wye camp gpm=5 friction=2 peak=200",
    "nozzle camp gpm=5 psi=30 gate=0",
  ]
  expect camp_below_ridge(2, 461)[0] == "SECOND-PUMP 2"
}

// One pump could serve both nozzles at 145 psi, but the ridge's water would burst the camp's hose.
test "a second pump is proposed when its check valve saves a hose" {
  expect reply_to([
    "PLAN 4 portable",
    "hose pump wye 1.5 100 0",
    "hose wye camp 0.75 50 0",
    "hose wye bench 1.5 1000 200",
    "hose bench ridge 1.5 1500 600",
    "hose bench flank 1 100 200",
    "nozzle camp mop-5 open",
    "nozzle ridge tip-10 shut",
    "nozzle flank tip-10 open",
  ])
    == [
      "SECOND-PUMP 4",
      "pump portable set=94 gpm=15 reserve=228",
      "pump2 portable set=71 gpm=10 reserve=284",
      "place between wye bench distance=800 height=160",
      "weakest flank",
      "hose pump wye gpm=15 friction=1 peak=94",
      "hose wye camp gpm=5 friction=2 peak=94",
      "hose wye pump2 gpm=10 friction=4 peak=94",
      "hose pump2 bench gpm=10 friction=1 peak=191",
      "hose bench ridge gpm=0 friction=0 peak=174",
      "hose bench flank gpm=10 friction=3 peak=174",
      "nozzle camp gpm=5 psi=91 gate=61",
      "nozzle flank gpm=10 psi=50 gate=0",
    ]
}

// The couplings at 200, 300 and 400 feet leave 91, 117 and 95 psi to spare.
test "a second pump goes on a shut branch, if its valve there saves a hose" {
  lay: List<Str> = [
    "PLAN 6 portable",
    "hose pump wye 1.5 100 0",
    "hose wye a 1 100 0",
    "hose wye b 1.5 1000 600",
    "hose wye c 0.75 100 0",
    "nozzle a tip-10 open",
    "nozzle c tip-10 open",
  ]
  expect reply_to(lay + ["nozzle b tip-10 open"])[0] == "SECOND-PUMP 6"
  expect reply_to(lay + ["nozzle b tip-10 shut"]) == [
    "SECOND-PUMP 6",
    "pump portable set=63 gpm=20 reserve=247",
    "pump2 portable set=0 gpm=0 reserve=360",
    "place between wye b distance=300 height=180",
    "weakest c",
    "hose pump wye gpm=20 friction=2 peak=79",
    "hose wye a gpm=10 friction=3 peak=79",
    "hose wye pump2 gpm=0 friction=0 peak=79",
    "hose pump2 b gpm=0 friction=0 peak=183",
    "hose wye c gpm=10 friction=11 peak=79",
    "nozzle a gpm=10 psi=59 gate=9",
    "nozzle c gpm=10 psi=50 gate=0",
  ]
}

// The flank needs 73.172 psi at the wye, and gets 73.224. Set to 74, the second pump would put
// 200.294 psi in the gully's hose.
test "a second pump that's only there for its valve isn't turned up until it bursts a hose" {
  lines = reply_to([
    "PLAN 7 portable",
    "hose pump wye 1.5 10 4",
    "hose wye camp 0.75 300 -288",
    "hose wye bench 1.5 10 4",
    "hose bench ridge 1.5 200 173",
    "hose bench gully 0.75 300 -287",
    "hose bench flank 1 100 102",
    "nozzle camp mop-5 shut",
    "nozzle ridge tip-10 shut",
    "nozzle gully mop-5 shut",
    "nozzle flank mop-5 open",
  ])
  expect lines[..4] == [
    "SECOND-PUMP 7",
    "pump portable set=75 gpm=5 reserve=272",
    "pump2 portable set=0 gpm=5 reserve=347",
    "place between wye bench distance=0 height=4",
  ]
}

// The ridge is 500 feet above the nozzle, which weighs exactly 217 psi.
test "a second pump between two whole feet of height adds nothing to the weight that passes it" {
  lines = reply_to([
    "PLAN 7 portable",
    "hose pump ridge 1.5 1100 499",
    "hose pump a 1 2400 -1",
    "nozzle ridge tip-10 shut",
    "nozzle a fog-20 open",
  ])
  expect lines.has("place between pump a distance=1300 height=0")
  expect lines.has("hose pump2 a gpm=20 friction=110 peak=217")
}

test "a pump on a shut branch is set to 0, and its valve still counts" {
  expect reply_to([
    "PLAN 3 portable",
    "hose pump wye 1.5 100 0",
    "hose wye camp 0.75 50 0",
    "hose wye ridge 1.5 2000 600",
    "nozzle camp mop-5 open",
    "nozzle ridge tip-10 shut",
    "placed mid portable between wye ridge distance=1000",
  ])
    == [
      "APPROVED 3",
      "pump portable set=32 gpm=5 reserve=315",
      "placed mid portable set=0 gpm=0 reserve=360",
      "weakest camp",
      "hose pump wye gpm=5 friction=1 peak=131",
      "hose wye camp gpm=5 friction=2 peak=131",
      "hose wye mid gpm=0 friction=0 peak=131",
      "hose mid ridge gpm=0 friction=0 peak=131",
      "nozzle camp gpm=5 psi=30 gate=0",
    ]
  expect reply_to([
    "PLAN 3 portable",
    "hose pump wye 1.5 100 0",
    "hose wye camp 0.75 50 0",
    "hose wye ridge 1.5 2000 600",
    "nozzle camp mop-5 open",
    "nozzle ridge tip-10 shut",
  ])[0] == "SECOND-PUMP 3"
}
