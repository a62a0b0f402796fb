// The water that stands above a hose. Every hose is full, and any pump may stop, so only the check
// valves of the pumps in the line hold any of it back.
import ./layout { Layout, Stretch }
import ./units { Psi }

// The water for the point `at`, and for the stretch that feeds it, comes through the point `valve`.
// So a pump's own point is on the near side of its valve.
spec fn is_beyond(layout: Layout, valve: Int, at: Int) -> Bool {
  decreases max(at, 0)

  feed = layout.points.get(at)?.feed else return false
  valve == feed.from or is_beyond(layout, valve, feed.from)
}

// Water at the point `source` presses on the stretch that feeds the point `at`, since it can pass
// forward through a valve, but never back.
pub spec fn bears_on(layout: Layout, source: Int, at: Int) -> Bool {
  every valve, point in layout.points {
    if point.relay is not none and is_beyond(layout, valve, source) { is_beyond(layout, valve, at) }
  }
}

// No water that bears on `feed`, which ends at the point `at`, puts more than `limit` on either
// end. That's in thousandths of a psi.
pub spec fn weighs_at_most(layout: Layout, feed: Stretch, at: Int, limit: Int) -> Bool {
  points = layout.points
  0 <= at < points.size and feed.from < points.size and every source, point in points {
    if bears_on(layout, source, at) {
      point.elevation.most.units - points[feed.from].elevation.least.units <= limit
        and point.elevation.most.units - points[at].elevation.least.units <= limit
    }
  }
}

// For each point, `valves` has the last pump in the line that its water comes through. The others
// that it comes through are those before that one.
spec fn are_last_valves(layout: Layout, valves: [Size?]) -> Bool {
  valves.size <= layout.points.size and every at, last in valves {
    (if last is some(valve) { valve < at and layout.points[valve].relay is not none } else { true })
      and every other, point in layout.points {
        if point.relay is not none {
          is_beyond(layout, other, at)
            == (last is some(valve) and (other == valve or is_beyond(layout, other, valve)))
        }
      }
  }
}

fn last_valves(layout: Layout) -> List<Size?> {
  claim result.size == layout.points.size and are_last_valves(layout, result)

  var valves = List<Size?>()
  for point in layout.points {
    valves.push(match point.feed {
      some(feed) if layout.points[feed.from].relay is not none => feed.from
      some(feed) => valves[feed.from]
      none => none
    })
  }

  valves
}

// Of the points whose water bears on that stretch, the highest is at the elevation `top`.
spec fn is_top(layout: Layout, at: Int, top: Psi) -> Bool {
  (every source, point in layout.points {
    if bears_on(layout, source, at) { point.elevation.most <= top }
  })
    and any source, point in layout.points {
      bears_on(layout, source, at) and point.elevation.most == top
    }
}

// For each point, `tops` has the elevation of the highest water that bears on its stretch.
pub spec fn are_tops(layout: Layout, tops: [Psi]) -> Bool {
  tops.size == layout.points.size and every at, top in tops { is_top(layout, at, top) }
}

pub fn water_tops(layout: Layout) -> List<Psi> {
  claim are_tops(layout, result)

  points = layout.points
  valves = last_valves(layout)

  // The highest point before any valve, and the highest from each valve to those that follow it.
  var nearest = points[0].elevation.most
  var highest = points.map(point => point.elevation.most)
  for at, point in points {
    invariant every source in 0..at {
      points[source].elevation.most
        <= if valves[source] is some(valve) { highest[valve] } else { nearest }
    }

    invariant any source, last in valves {
      last is none and points[source].elevation.most == nearest
    }

    invariant every valve, top in highest {
      any source, last in valves {
        (source == valve or last == valve) and points[source].elevation.most == top
      }
    }

    match valves[at] {
      some(valve) => highest[valve] = max(highest[valve], point.elevation.most)
      none => nearest = max(nearest, point.elevation.most)
    }
  }

  var tops = List<Psi>()
  for at, last in valves {
    invariant tops.size == at and every each, top in tops { is_top(layout, each, top) }

    prove every source in 0..points.size {
      bears_on(layout, source, at)
        == (valves[source] == last or (last is some(valve) and bears_on(layout, source, valve)))
    } by {
      bears_by_last_valve(layout, valves, source, at)
    }

    tops.push(if last is some(valve) { max(tops[valve], highest[valve]) } else { nearest })
  }

  tops
}

// The water on a hose is from behind the same pump, or else it bears on that pump's intake.
proof fn bears_by_last_valve(layout: Layout, valves: [Size?], source: Int, at: Int) {
  require valves.size == layout.points.size, are_last_valves(layout, valves)
  require 0 <= source < valves.size, 0 <= at < valves.size
  claim bears_on(layout, source, at)
    == (valves[source] == valves[at]
      or (valves[at] is some(valve) and bears_on(layout, source, valve)))

  near = valves[source] else return
  far = valves[at] else return
  prove every valve in 0..valves.size {
    if is_beyond(layout, valve, near) and is_beyond(layout, near, far) {
      is_beyond(layout, valve, far)
    }
  } by {
    beyond_carries_on(layout, valve, near, far)
  }
}

proof fn beyond_carries_on(layout: Layout, first: Int, second: Int, third: Int) {
  require is_beyond(layout, first, second), is_beyond(layout, second, third)
  decreases max(third, 0)
  claim is_beyond(layout, first, third)

  feed = layout.points.get(third)?.feed else return
  if feed.from != second { beyond_carries_on(layout, first, second, feed.from) }
}
