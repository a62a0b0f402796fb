// Why the search misses no place for the spare.
part of second_pump

// The spare is no use at any free coupling in the first `feet` of the stretch to a point.
spec fn fails_along(layout: Layout, spare: Placed, at: Int, feet: Int) -> Bool {
  every other: Safe {
    proposed = other.plan.flow.layout
    if adds_along(layout, proposed, at, spare) {
      proposed.points[at].feed is some(near) and near.length >= feet
    }
  }
}

// Nor is it any use beside the first pump, at a point before `end`, or on the way to one.
spec fn fails_before(layout: Layout, spare: Placed, end: Int) -> Bool {
  every other: Safe {
    proposed = other.plan.flow.layout
    not adds_twin(layout, proposed, spare) and every at in 0..end {
      not (adds_relay(layout, proposed, at, spare) and is_coupling(layout, at))
        and not adds_along(layout, proposed, at, spare)
    }
  }
}

// The distance settles all else about a split.
proof fn only_one_split(whole: Layout, split: Layout, at: Int, pump: Placed) {
  require is_split_of(whole, split, at, pump)
  claim every other: Layout {
    if is_split_of(whole, other, at, pump)
        and other.points[at].feed?.length == split.points[at].feed?.length {
      other == split
    }
  }
}

// A coupling is a whole section from the next, on either side.
proof fn no_coupling_between(feed: Stretch, coupling: Int) {
  spec section = feed.hose.section_feet

  require coupling >= 0, (feed.line_before + coupling) % section == 0

  claim every distance: Length {
    if coupling - section < distance < coupling + section
        and (feed.line_before + distance) % section == 0 {
      distance == coupling
    }
  }
}
