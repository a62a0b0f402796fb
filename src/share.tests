// How two pumps side by side share the flow, with the sample tables.
import ./samples { layout_of, placed, reply_to }

fn share_of(first: Str, twin: Str, nozzles: [Str]) -> Gpm {
  var lines: List<Text> = ["PLAN 1 {first}"]
  for at, model in nozzles {
    lines += ["hose pump {at} 2.5 100 0", "nozzle {at} {model} open"]
  }

  layout = layout_of(lines.map(line => line[..])).with_twin(placed("twin", twin))
  best_share(Flow.through(layout) catch _ { panic("the flows are within the tables") })
}

test "two pumps of a kind halve the flow, and an odd gpm goes to the first" {
  expect share_of("portable", "portable", ["fog-60"]) == 30
  expect share_of("portable", "portable", ["mop-5"]) == 2
}

test "a weak pump beside a strong one takes nothing, and a strong one beside a weak one takes all" {
  expect share_of("portable", "mini", ["tip-10"]) == 0
  expect share_of("mini", "portable", ["tip-10"]) == 10
}

// An engine gives 360 psi at 80 gpm, and a portable gives that only with no flow.
test "the first pump keeps some of the flow if that gives more pressure" {
  expect share_of("portable", "engine", ["fog-60", "fog-20"]) == 80
  expect share_of("portable", "engine", ["fog-60", "fog-20", "tip-10"]) == 89
}

test "a flow that's past both tables together isn't shared" {
  expect share_of("mini", "mini", ["fog-60", "fog-20", "fog-20"]) == 50
  expect share_of("mini", "mini", ["fog-60", "fog-60"]) == 0
}

// A portable pump's table ends at 80 gpm, so one in the line couldn't help.
test "a flow that's too much for one pump is shared with a second beside it" {
  lines = reply_to([
    "PLAN 7 portable",
    "hose pump wye 2.5 100 0",
    "hose wye a 1.5 100 0",
    "hose wye b 1.5 100 0",
    "hose wye c 1 100 0",
    "nozzle a fog-60 open",
    "nozzle b fog-60 open",
    "nozzle c mop-5 open",
  ])
  expect lines[..6] == [
    "SECOND-PUMP 7",
    "pump portable set=116 gpm=63 reserve=40",
    "pump2 portable set=116 gpm=62 reserve=45",
    "place beside pump",
    "weakest a",
    "hose pump wye gpm=125 friction=4 peak=116",
  ]
}

test "two pumps side by side share the flow" {
  expect reply_to([
    "PLAN 5 portable",
    "hose pump top 2.5 1000 200",
    "nozzle top fog-60 open",
    "placed twin portable beside pump",
  ])
    == [
      "APPROVED 5",
      "pump portable set=195 gpm=30 reserve=85",
      "placed twin portable set=195 gpm=30 reserve=85",
      "weakest top",
      "hose pump top gpm=60 friction=8 peak=195",
      "nozzle top gpm=60 psi=100 gate=0",
    ]
}

test "a weak pump beside the first takes no flow" {
  lines = reply_to([
    "PLAN 5 portable",
    "hose pump top 2.5 1000 200",
    "nozzle top tip-10 open",
    "placed twin mini beside pump",
  ])
  expect lines[..3] == [
    "APPROVED 5",
    "pump portable set=142 gpm=10 reserve=193",
    "placed twin mini set=0 gpm=0 reserve=120",
  ]
}

test "a strong pump beside a weak first one runs alone" {
  lay: List<Str> = [
    "PLAN 3 mini",
    "hose pump top 1.5 1000 300",
    "nozzle top fog-20 open",
    "placed big engine beside pump",
  ]
  expect reply_to(lay) == [
    "APPROVED 3",
    "pump mini set=0 gpm=0 reserve=120",
    "placed big engine set=245 gpm=20 reserve=145",
    "weakest top",
    "hose pump top gpm=20 friction=14 peak=245",
    "nozzle top gpm=20 psi=100 gate=0",
  ]
  expect reply_to(lay + ["gauge 10"])[1..3]
    == ["pump mini set=0 gpm=0 reserve=120", "placed big engine set=250 gpm=20 reserve=140"]
}

test "a strong spare beside a weak first pump runs alone" {
  expect reply_to(["PLAN 4 mini engine", "hose pump top 2.5 1000 200", "nozzle top fog-60 open"])
    == [
      "SECOND-PUMP 4",
      "pump mini set=0 gpm=0 reserve=120",
      "pump2 engine set=195 gpm=60 reserve=175",
      "place beside pump",
      "weakest top",
      "hose pump top gpm=60 friction=8 peak=195",
      "nozzle top gpm=60 psi=100 gate=0",
    ]
}

// One mini's table ends at 50 gpm.
test "a flow that gravity feeds still has to be within the tables of the pumps at the water" {
  expect reply_to(["PLAN 1 mini", "hose pump low 2.5 1000 -300", "nozzle low fog-60 open"]) == [
    "SECOND-PUMP 1",
    "pump mini set=0 gpm=30 reserve=80",
    "pump2 mini set=0 gpm=30 reserve=80",
    "place beside pump",
    "weakest low",
    "hose pump low gpm=60 friction=8 peak=131",
    "nozzle low gpm=60 psi=122 gate=22",
  ]
}
