// Requests that name equipment which the sample tables lack.
import ./samples { reply_to }

test "all the equipment that the tables lack is named once, even if it wouldn't be used" {
  expect reply_to([
    "PLAN 7 portable steam",
    "hose pump wye 1.75 500 0",
    "hose wye a 1.75 100 0",
    "hose wye b 3 100 0",
    "nozzle a tip-10 open",
    "nozzle b foam shut",
  ]) == ["UNKNOWN 7", "pump steam", "hose 1.75", "hose 3", "nozzle foam"]
}

test "one missing hose or nozzle is enough to stop a layout from being worked out" {
  (kind, model, missing) = each(("3", "tip-10", "hose 3"), ("1", "foam", "nozzle foam"))
  expect reply_to(["PLAN 7 mini", "hose pump a {kind} 100 0", "nozzle a {model} open"])
    == ["UNKNOWN 7", missing]
}

test "a name that's nearly right isn't guessed at" {
  expect reply_to(["PLAN 7 Mini", "hose pump a 1.50 100 0", "nozzle a tip-1 open"])
    == ["UNKNOWN 7", "pump Mini", "hose 1.50", "nozzle tip-1"]
}

test "a placed pump's missing model is named once, after the first pump's and the spare's" {
  expect reply_to([
    "PLAN 6 portable mini",
    "hose pump road 1.5 1000 200",
    "hose road top 1.5 4000 1200",
    "nozzle top fog-20 open",
    "placed low mark-9 at road",
  ]) == ["UNKNOWN 6", "pump mark-9"]
  expect reply_to([
    "PLAN 6 steam hand",
    "placed a mark-9 at pump",
    "hose pump top 3 100 0",
    "nozzle top tip-10 open",
    "placed b hand beside pump",
    "placed c mark-9 between pump top distance=0",
  ]) == ["UNKNOWN 6", "pump steam", "pump hand", "pump mark-9", "hose 3"]
}
