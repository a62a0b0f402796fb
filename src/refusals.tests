// What a refusal says is in the way, with the sample tables.
import ./samples { reply_to }

test "a shut branch that would burst is refused" {
  expect reply_to([
    "PLAN 7 portable",
    "hose pump a 1 100 0",
    "hose pump gully 0.75 600 -500",
    "nozzle a tip-10 open",
    "nozzle gully mop-5 shut",
  ]) == ["REFUSED 7", "hose-bursts pump gully peak=270 rated=200"]
}

test "a hill that's far too high is refused, with all that's in the way" {
  expect reply_to(["PLAN 7 portable", "hose pump a 1 4000 2000", "nozzle a tip-10 open"]) == [
    "REFUSED 7",
    "pump-short portable gpm=10 needs=1018 gives=335",
    "hose-bursts pump a peak=1018 rated=300",
  ]
}

test "a flow that's past a hose's table or a pump's is refused" {
  expect reply_to(["PLAN 7 portable", "hose pump a 1 100 0", "nozzle a fog-60 open"])
    == ["REFUSED 7", "hose-flow pump a gpm=60"]
  expect reply_to([
    "PLAN 7 mini",
    "hose pump a 1.5 100 0",
    "hose pump b 1.5 100 0",
    "nozzle a fog-60 open",
    "nozzle b fog-60 open",
  ]) == ["REFUSED 7", "pump-flow mini gpm=120"]
}
