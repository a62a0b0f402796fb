import ./samples { layout_of }

test "each stretch carries what the open nozzles beyond it draw" {
  flow = Flow.through(layout_of([
    "PLAN 1 portable",
    "hose pump low 1.5 1000 0",
    "hose low high 1.5 500 0",
    "hose low a 1 100 0",
    "hose high b 1 200 0",
    "hose high c 1 100 0",
    "hose pump d 1 100 0",
    "nozzle a tip-10 open",
    "nozzle b tip-30 open",
    "nozzle c fog-60 shut",
    "nozzle d mop-5 open",
  ]))
  expect flow.gpm == [45, 40, 30, 10, 30, 0, 5]
  expect flow.friction == [0, 56, 16, 2.5, 45, 0, 0.6]
}

test "a flow past a hose's table isn't guessed at" {
  layout = layout_of(["PLAN 1 portable", "hose pump a 0.75 100 0", "nozzle a fog-20 open"])
  expect Flow.through(layout) fails Overflow { from: "pump", to: "a", gpm: 20 }
}
