import ./samples { layout_of, placed }

// Each stretch, as "FROM TO LENGTH RISE/RUN".
fn Layout.stretches(self) -> List<Text> {
  @points.filter_map(point => point.feed.map(feed => {
    "{@points[feed.from].name} {point.name} {feed.length} {feed.slope.rise}/{feed.slope.run}"
  }))
}

test "a split puts a point on the slope, and leaves the rest joined as it was" {
  layout = layout_of([
    "PLAN 1 portable",
    "hose pump wye 1.5 1000 400",
    "hose wye a 1 300 300",
    "hose pump b 1 100 0",
    "nozzle a tip-10 open",
    "nozzle b tip-10 open",
  ])
  x = placed("x", "mini")
  expect layout.split(1, 300, x).stretches()
    == ["pump x 300 400/1000", "x wye 700 400/1000", "wye a 300 -100/300", "pump b 100 0/100"]
  expect layout.split(2, 200, x).stretches()
    == ["pump wye 1000 400/1000", "wye x 200 -100/300", "x a 100 -100/300", "pump b 100 0/100"]
  expect layout.split(3, 0, x).stretches()
    == ["pump wye 1000 400/1000", "wye a 300 -100/300", "pump x 0 0/100", "x b 100 0/100"]
}

// 7 and 14 feet along are 1.0126… and 2.0253… psi above the pump.
test "two pumps in one stretch stand on its exact slope, whichever is added first" {
  layout = layout_of(["PLAN 1 portable", "hose pump a 1 300 100", "nozzle a tip-10 open"])
  (low, high) = (placed("low", "mini"), placed("high", "mini"))
  both = layout.split(1, 7, low).split(2, 7, high)
  expect both == layout.split(1, 14, high).split(1, 7, low)
  expect both.stretches() == ["pump low 7 100/300", "low high 7 100/300", "high a 286 100/300"]
  expect both.points[2].elevation == Elevation { least: 2.025, most: 2.026 }
}
