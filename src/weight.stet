// The water that stands above a hose. Every hose is full, and any pump may stop, so only the check
// valves of the pumps in the line hold any of it back.
import ./layout { Layout }
import ./units { Psi }

// The water for the point `at`, and for the stretch that feeds it, comes through the point `valve`.
// So a pump's own point is on the near side of its valve.
spec fn is_beyond(layout: Layout, valve: Int, at: Int) -> Bool {
  decreases max(at, 0)

  feed = layout.points.get(at)?.feed else return false
  valve == feed.from or is_beyond(layout, valve, feed.from)
}

// Water at the point `source` presses on the stretch that feeds the point `at`, since it can pass
// forward through a valve, but never back.
pub spec fn bears_on(layout: Layout, source: Int, at: Int) -> Bool {
  every valve, point in layout.points {
    if point.relay is not none and is_beyond(layout, valve, source) { is_beyond(layout, valve, at) }
  }
}

// For each point, the last pump in the line that its water comes through.
pub fn last_valves(layout: Layout) -> List<Size?> {
  var valves = List<Size?>()
  for point in layout.points {
    valves.push(match point.feed {
      some(feed) if layout.points[feed.from].relay is not none => feed.from
      some(feed) => valves[feed.from]
      none => none
    })
  }

  valves
}

// Of the points whose water bears on that stretch, the highest is at the elevation `top`.
spec fn is_top(layout: Layout, at: Int, top: Psi) -> Bool {
  (every source, point in layout.points {
    if bears_on(layout, source, at) { point.elevation.most <= top }
  })
    and any source, point in layout.points {
      bears_on(layout, source, at) and point.elevation.most == top
    }
}

// For each point, `tops` has the elevation of the highest water that bears on its stretch.
pub spec fn are_tops(layout: Layout, tops: [Psi]) -> Bool {
  tops.size == layout.points.size and every at, top in tops { is_top(layout, at, top) }
}

pub fn water_tops(layout: Layout) -> List<Psi> {
  claim are_tops(layout, result)

  points = layout.points
  valves = last_valves(layout)

  // The highest point before any valve, and the highest from each valve to those that follow it.
  var nearest = points[0].elevation.most
  var highest = points.map(point => point.elevation.most)
  for at, point in points {
    match valves[at] {
      some(valve) => highest[valve] = max(highest[valve], point.elevation.most)
      none => nearest = max(nearest, point.elevation.most)
    }
  }

  var tops = List<Psi>()
  for last in valves {
    tops.push(if last is some(valve) { max(tops[valve], highest[valve]) } else { nearest })
  }

  tops
}
