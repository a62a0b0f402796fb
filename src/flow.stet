// The flow and the friction in each stretch, when every open nozzle draws its rated flow.
import ./layout { Layout, Point }
import ./tables { is_past }
import ./units { Gpm, Psi }

// What leaves a point: through its own nozzle, and through the stretches that start there.
pub spec fn outflow(points: [Point], gpm: [Gpm], at: Int) -> Int {
  outflow_from(points, gpm, at, 0)
}

// The same, counting only the stretches that end at the point `first` or later.
spec fn outflow_from(points: [Point], gpm: [Gpm], at: Int, first: Int) -> Int {
  (points.get(at)?.open_nozzle?.gpm else 0)
    + range_list(first, points.size).sum(next => carried(points, gpm, at, next))
}

// What flows straight from one point to another.
pub spec fn carried(points: [Point], gpm: [Gpm], from: Int, to: Int) -> Int {
  if 0 <= to < points.size
      and to < gpm.size
      and points[to].feed is some(feed)
      and feed.from == from {
    gpm[to]
  } else {
    0
  }
}

// No flow is negative, and each is at least its own nozzle's and that of any stretch that it feeds.
spec fn gathers(points: [Point], gpm: [Gpm], first: Int) -> Bool {
  gpm.size == points.size and every at, point in points {
    gpm[at] >= (point.open_nozzle?.gpm else 0)
      and if at >= first and point.feed is some(feed) {
        feed.from < at and gpm[feed.from] >= gpm[at]
      } else {
        true
      }
  }
}

// The lists have an item for each point, which is about the stretch that feeds it. So gpm[0] is the
// demand on the pump.
pub type Flow {
  pub readonly layout: Layout,
  pub readonly gpm: List<Gpm>,
  pub readonly friction: List<Psi>,
}
  claim @gpm.size == @layout.points.size and @friction.size == @layout.points.size

  // The flow into every point equals the flow out.
  claim every at in 0..@gpm.size { @gpm[at] == outflow(@layout.points, @gpm, at) }
  claim gathers(@layout.points, @gpm, 0)

  // Each stretch loses what its table says, for its length and its flow.
  claim every at, point in @layout.points {
    if point.feed is some(feed) { feed.hose.friction(feed.length, @gpm[at]) == @friction[at] }
  }
  claim every loss in @friction { loss >= 0 }
  claim @friction[0] == 0

// The stretch between these points would carry more than its friction table covers.
pub data Overflow { from: Text, to: Text, gpm: Gpm }

// This flow is past the table of the hose that feeds the point.
spec fn is_too_much(point: Point, gpm: Gpm) -> Bool {
  point.feed is some(feed) and is_past(feed.hose.friction_per_100_feet, gpm)
}

// `overflow` names the first stretch whose flow is past its table.
spec fn is_first_overflow(points: [Point], gpm: [Gpm], overflow: Overflow) -> Bool {
  gpm.size == points.size and any at, point in points {
    point.feed is some(feed)
      and is_too_much(point, gpm[at])
      and points.get(feed.from)?.name == overflow.from
      and point.name == overflow.to
      and gpm[at] == overflow.gpm
      and every earlier in 0..at { not is_too_much(points[earlier], gpm[earlier]) }
  }
}

pub fn Flow.through(take layout: Layout) -> Flow {
  claim if succeeds { result.layout == old layout }
  claim if fails overflow {
    is_first_overflow(old layout.points, inflows(old layout), overflow)
  }

  // If the layout has any flow that balances and is within the tables, this finds it.
  claim every other: Flow {
    if other.layout == old layout { succeeds and result == other }
  }

  gpm = inflows(layout)
  prove every other: Flow {
    if other.layout == layout { other.gpm == gpm }
  } by {
    only_one_balance(layout, gpm, other.gpm, 0)
  }

  var friction = List<Psi>()
  for at, point in layout.points {
    friction.push(match point.feed {
      some(feed) => feed.hose.friction(feed.length, gpm[at])
        else fail Overflow { from: layout.points[feed.from].name, to: point.name, gpm: gpm[at] }
      none => 0
    })
  }

  Flow { layout, gpm, friction }
}

// Adds up the flows, from the nozzles back to the pump.
fn inflows(layout: Layout) -> List<Gpm> {
  claim result.size == layout.points.size
  claim every at in 0..result.size { result[at] == outflow(layout.points, result, at) }
  claim gathers(layout.points, result, 0)

  points = layout.points
  var gpm: List<Gpm> = points.map(point => point.open_nozzle?.gpm else 0)
  for at in reverse 0..points.size {
    invariant every each in 0..points.size { gpm[each] == outflow_from(points, gpm, each, at) }
    invariant gathers(points, gpm, at)

    spec before = gpm
    if points[at].feed is some(feed) { gpm[feed.from] += gpm[at] }
    prove every each in 0..points.size {
      outflow_from(points, gpm, each, at)
        == outflow_from(points, before, each, at + 1) + carried(points, before, each, at)
    }
  }

  gpm
}

// The open nozzles leave no choice of flows, so two lists that both balance are the same.
proof fn only_one_balance(layout: Layout, one: [Gpm], other: [Gpm], first: Int) {
  require one.size == layout.points.size, other.size == layout.points.size, 0 <= first
  require every at in 0..one.size { one[at] == outflow(layout.points, one, at) }
  require every at in 0..other.size { other[at] == outflow(layout.points, other, at) }
  decreases max(one.size - first, 0)
  claim every at in first..one.size { one[at] == other[at] }

  if first >= one.size { return }
  only_one_balance(layout, one, other, first + 1)
}

pub proof fn only_one_flow(one: Flow, other: Flow) {
  require one.layout == other.layout
  claim one == other

  only_one_balance(one.layout, one.gpm, other.gpm, 0)
}
