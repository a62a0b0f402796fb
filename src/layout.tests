import ./samples { layout_of }

// Each stretch, as "FROM TO LENGTH HEIGHT".
fn Layout.stretches(self) -> List<Text> {
  @points.filter_map(point => point.feed.map(feed => {
    "{@points[feed.from].name} {point.name} {feed.length} {point.height}"
  }))
}

test "a split puts a point on the slope, and leaves the rest joined as it was" {
  layout = layout_of([
    "PLAN 1 portable",
    "hose pump wye 1.5 1000 400",
    "hose wye a 1 300 300",
    "hose pump b 1 100 0",
    "nozzle a tip-10 open",
    "nozzle b tip-10 open",
  ])
  expect layout.split(1, 300, "x").stretches()
    == ["pump x 300 120", "x wye 700 400", "wye a 300 300", "pump b 100 0"]
  expect layout.split(2, 200, "x").stretches()
    == ["pump wye 1000 400", "wye x 200 334", "x a 100 300", "pump b 100 0"]
  expect layout.split(3, 0, "x").stretches()
    == ["pump wye 1000 400", "wye a 300 300", "pump x 0 0", "x b 100 0"]
}
