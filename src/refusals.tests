// What a refusal says is in the way, with the sample tables.
import ./samples { reply_to }

test "a shut branch that would burst is refused" {
  expect reply_to([
    "PLAN 7 portable",
    "hose pump a 1 100 0",
    "hose pump gully 0.75 600 -500",
    "nozzle a tip-10 open",
    "nozzle gully mop-5 shut",
  ]) == ["REFUSED 7", "hose-bursts pump gully peak=270 rated=200"]
}

test "a hill that's far too high is refused, with all that's in the way" {
  expect reply_to(["PLAN 7 portable", "hose pump a 1 4000 2000", "nozzle a tip-10 open"]) == [
    "REFUSED 7",
    "pump-short portable gpm=10 needs=1018 gives=335",
    "hose-bursts pump a peak=1018 rated=300",
  ]
}

test "a flow that's past a hose's table or a pump's is refused" {
  expect reply_to(["PLAN 7 portable", "hose pump a 1 100 0", "nozzle a fog-60 open"])
    == ["REFUSED 7", "hose-flow pump a gpm=60"]
  expect reply_to([
    "PLAN 7 mini",
    "hose pump a 1.5 100 0",
    "hose pump b 1.5 100 0",
    "nozzle a fog-60 open",
    "nozzle b fog-60 open",
  ]) == ["REFUSED 7", "pump-flow mini gpm=120"]
}

test "a refusal says what a placed pump would have to add" {
  expect reply_to([
    "PLAN 6 portable mini",
    "hose pump road 1.5 1000 200",
    "hose road top 1.5 4000 1200",
    "nozzle top fog-20 open",
    "placed low mini at road",
  ])
    == [
      "REFUSED 6",
      "pump-short mini gpm=20 needs=580 gives=100 name=low",
      "hose-bursts road top peak=590 rated=300",
    ]
}

// The first pump has to give 14 + 86.8 + 10 psi. Then low needs 28 + 217 + 10, and gets 10.2.
test "a refusal lists the first pump, the others in the request's order, and then the hoses" {
  expect reply_to([
    "PLAN 7 mini",
    "hose pump road 1.5 1000 200",
    "hose road top 1.5 4000 1200",
    "nozzle top fog-20 open",
    "placed high mini between road top distance=2000",
    "placed low mini at road",
  ])
    == [
      "REFUSED 7",
      "pump-short mini gpm=20 needs=111 gives=100",
      "pump-short mini gpm=20 needs=335 gives=100 name=high",
      "pump-short mini gpm=20 needs=245 gives=100 name=low",
      "hose-bursts high top peak=345 rated=300",
    ]
}

test "a refusal doesn't blame a first pump that takes no flow" {
  expect reply_to([
    "PLAN 5 mini",
    "hose pump top 1.5 5000 1200",
    "nozzle top fog-20 open",
    "placed big engine beside pump",
  ])
    == [
      "REFUSED 5",
      "pump-short engine gpm=20 needs=691 gives=390 name=big",
      "hose-bursts pump top peak=691 rated=300",
    ]
}

test "a pump that could be left stopped still has to pass the flow, as a split hose does" {
  (kind, obstacle) = each(("2.5", "pump-flow mini gpm=60 name=x"), ("1", "hose-flow pump x gpm=60"))
  expect reply_to([
    "PLAN 7 engine",
    "hose pump a {kind} 100 0",
    "nozzle a fog-60 open",
    "placed x mini between pump a distance=0",
  ]) == ["REFUSED 7", obstacle]
}

test "two pumps side by side that can't carry the flow are refused for the first one's table" {
  expect reply_to([
    "PLAN 7 mini",
    "hose pump a 1.5 100 0",
    "hose pump b 1.5 100 0",
    "nozzle a fog-60 open",
    "nozzle b fog-60 open",
    "placed twin mini beside pump",
  ]) == ["REFUSED 7", "pump-flow mini gpm=120"]
}

// The nozzle needs 100 + 24 + 651 psi.
test "two pumps that share the flow each get a line in a refusal" {
  expect reply_to([
    "PLAN 7 portable",
    "hose pump top 2.5 3000 1500",
    "nozzle top fog-60 open",
    "placed twin portable beside pump",
  ])
    == [
      "REFUSED 7",
      "pump-short portable gpm=30 needs=775 gives=280",
      "pump-short portable gpm=30 needs=775 gives=280 name=twin",
      "hose-bursts pump top peak=775 rated=300",
    ]
}
