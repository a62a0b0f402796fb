// The water that stands above a hose. Every hose is full, and any pump may stop, so only the check
// valve of a second pump in the line holds any of it back. `valve` is that pump's point, if any.
import ./layout { Layout }
import ./units { Psi }

// The water for this point, and for the stretch that feeds it, comes through a second pump in the
// line. That pump's own point is on the near side of its valve.
spec fn is_beyond(layout: Layout, valve: Size?, at: Int) -> Bool {
  decreases max(at, 0)

  feed = layout.points.get(at)?.feed else return false
  valve == feed.from or is_beyond(layout, valve, feed.from)
}

// Which points are beyond a second pump in the line.
pub fn beyond_relay(layout: Layout, valve: Size?) -> List<Bool> {
  claim result.size == layout.points.size
  claim every at in 0..result.size { result[at] == is_beyond(layout, valve, at) }

  var beyond = List<Bool>()
  for point in layout.points {
    beyond.push(point.feed is some(feed) and (valve == feed.from or beyond[feed.from]))
  }

  beyond
}

// Water at the point `source` presses on the stretch that feeds the point `at`, since it can pass
// forward through a valve, but never back.
pub spec fn bears_on(layout: Layout, valve: Size?, source: Int, at: Int) -> Bool {
  is_beyond(layout, valve, at) or not is_beyond(layout, valve, source)
}

// Of the points before `end` whose water bears on that stretch, the highest is at the elevation
// `top`.
spec fn is_top(layout: Layout, valve: Size?, at: Int, top: Psi, end: Int) -> Bool {
  points = layout.points
  end <= points.size
    and (every source in 0..end {
      if bears_on(layout, valve, source, at) { points[source].elevation.most <= top }
    })
    and any source in 0..end {
      bears_on(layout, valve, source, at) and points[source].elevation.most == top
    }
}

// For each point, `tops` has the elevation of the highest water that bears on its stretch.
pub spec fn are_tops(layout: Layout, valve: Size?, tops: [Psi]) -> Bool {
  tops.size == layout.points.size
    and every at, top in tops { is_top(layout, valve, at, top, tops.size) }
}

pub fn water_tops(layout: Layout, valve: Size?) -> List<Psi> {
  claim are_tops(layout, valve, result)

  points = layout.points
  beyond = beyond_relay(layout, valve)
  var highest = points[0].elevation.most, highest_near = highest
  for next in 1..points.size {
    invariant every at in 0..points.size {
      is_top(layout, valve, at, if beyond[at] { highest } else { highest_near }, next)
    }

    highest = max(highest, points[next].elevation.most)
    if not beyond[next] {
      highest_near = max(highest_near, points[next].elevation.most)
    }
  }

  beyond.map(is_far => if is_far { highest } else { highest_near })
}
