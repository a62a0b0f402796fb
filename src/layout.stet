// A hose lay, with the tables' figures for all of its equipment.
import ./tables { Hose, Nozzle, Pump }
import ./units { Feet, Height, Length, Psi, Run, psi_per_foot }

// One of the request's stretches starts at the height `base`, and gains `rise` over its `run` feet.
pub data Slope { base: Height, rise: Feet, run: Run }

// `from` is the index of the point where it starts. A line of hose may run on through several
// stretches, and `line_before` is how much of it comes before this one. Pumps may split one of the
// request's stretches into several, and `offset` is how far along the slope this one starts.
pub data Stretch {
  from: Size,
  hose: Frozen<Hose>,
  line_before: Length,
  offset: Length = 0,
  length: Length,
  slope: Slope,
}

// How far it is from the stretch's start to the line's next coupling, which may be past its end.
pub fn Stretch.first_coupling(self) -> Length {
  claim result < @hose.section_feet and (@line_before + result) % @hose.section_feet == 0

  (-@line_before).floor_mod(@hose.section_feet)
}

// A stretch's lift is the pressure that its rise costs, which is negative downhill. For part of a
// slope, it may lie between two thousandths of a psi. This is the lower of them.
pub fn Stretch.least_lift(self) -> Psi {
  claim is_lift_rounded_down(@slope, @length, result.units)

  Psi.units((psi_per_foot.units * @slope.rise * @length).floor_div(@slope.run))
}

// The higher of them.
pub fn Stretch.most_lift(self) -> Psi {
  claim is_lift_rounded_up(@slope, @length, result.units)

  Psi.units((psi_per_foot.units * @slope.rise * @length).ceil_div(@slope.run))
}

// `units` is in thousandths of a psi, and each foot of rise costs 434 of them.
pub spec fn is_lift_rounded_down(slope: Slope, length: Int, units: Int) -> Bool {
  units * slope.run <= 434 * slope.rise * length < (units + 1) * slope.run
}

pub spec fn is_lift_rounded_up(slope: Slope, length: Int, units: Int) -> Bool {
  (units - 1) * slope.run < 434 * slope.rise * length <= units * slope.run
}

// A height above the first pump, as the pressure that it costs. It lies between these two, which
// differ only partway along a slope.
pub data Elevation { least: Psi = 0, most: Psi = 0 }

// A pump other than the first.
pub data Placed { name: Text, model: Pump }

// The first pump, a junction, a nozzle, or a pump partway along a slope. A shut nozzle is just the
// end of its hose.
pub data Point {
  name: Text,
  number: Size = 0,  // in the request, of this point or else of the one that its slope leads to
  elevation: Elevation = Elevation {},
  feed: Stretch? = none,
  open_nozzle: Nozzle? = none,
  relay: Frozen<Placed>? = none,  // a pump in the line, which feeds every stretch that starts here
}

// The points form a tree. The first is the pump, and each of the others is fed from an earlier one.
pub spec fn is_tree(points: [Point]) -> Bool {
  points.size > 0 and every at, point in points {
    if point.feed is some(feed) { feed.from < at } else { at == 0 }
  }
}

pub type Layout {
  pub readonly pump: Pump,
  pub readonly spare: Pump,
  pub readonly points: List<Point>,
  pub readonly twin: Frozen<Placed>? = none,  // a pump beside the first
}
  claim is_tree(@points)

pub fn Layout.new(take pump: Pump, take spare: Pump, take points: List<Point>) -> Layout {
  proved require is_tree(points)

  Layout { pump, spare, points }
}

// The point is a pump that splits one of the request's stretches.
pub fn Layout.is_partway(self, at: Size) -> Bool {
  @points[at].feed is some(feed) and feed.offset + feed.length < feed.slope.run
}

// How many pumps there are besides the first.
pub fn Layout.placed_count(self) -> Int {
  @points.count(point => point.relay is not none) + if @twin is none { 0 } else { 1 }
}

// `after` is `before` with this pump beside the first, where there was none.
pub spec fn adds_twin(before: Layout, after: Layout, pump: Placed) -> Bool {
  after.pump == before.pump
    and after.spare == before.spare
    and after.points == before.points
    and before.twin is none
    and after.twin?.value == pump
}

pub fn Layout.with_twin(self, pump: Frozen<Placed>) -> Layout {
  require @twin is none
  claim adds_twin(self, result, pump.value)

  Layout { ..self, twin: pump }
}

// `after` is `before` with this pump at the point `at`, where there was none.
pub spec fn adds_relay(before: Layout, after: Layout, at: Int, pump: Placed) -> Bool {
  after.pump == before.pump
    and after.spare == before.spare
    and after.twin == before.twin
    and 0 <= at < before.points.size
    and after.points.size == before.points.size
    and after.points[at].relay?.value == pump
    and before.points[at] == Point { ..after.points[at], relay: none }
    and every each, point in before.points { each == at or after.points[each] == point }
}

pub fn Layout.with_relay(self, at: Size, pump: Frozen<Placed>) -> Layout {
  require at < @points.size and @points[at].relay is none
  claim adds_relay(self, result, at, pump.value)

  var points = copy @points
  points[at].relay = pump
  Layout { pump: @pump, spare: @spare, points, twin: @twin }
}

// `split` is the same hose on the same ground as `whole`, with this pump at one more point. That
// has the index `at`, and is partway along the stretch that fed that index.
pub spec fn is_split_of(whole: Layout, split: Layout, at: Int, pump: Placed) -> Bool {
  split.pump == whole.pump
    and split.spare == whole.spare
    and split.twin == whole.twin
    and 0 <= at < whole.points.size
    and split.points.size == whole.points.size + 1
    and every each in 0..at { split.points[each] == whole.points[each] }
    and are_parts_of(whole.points[at], split.points[at], split.points[at + 1], at)
    and is_on_its_slope(split.points[at])
    and split.points[at].name == pump.name
    and split.points[at].relay?.value == pump
    and every each in at + 1..whole.points.size {
      is_renumbered(whole.points[each], split.points[each + 1], at)
    }
}

spec fn are_parts_of(point: Point, middle: Point, end: Point, at: Int) -> Bool {
  feed = point.feed else return false
  near = middle.feed else return false
  far = end.feed else return false
  near.from == feed.from
    and far.from == at
    and near.hose == feed.hose
    and far.hose == feed.hose
    and near.line_before == feed.line_before
    and far.line_before == 0
    and near.offset == feed.offset
    and far.offset == feed.offset + near.length
    and near.length + far.length == feed.length
    and near.slope == feed.slope
    and far.slope == feed.slope
    and middle.number == point.number
    and middle.open_nozzle is none
    and end == Point { ..point, feed: far }
}

// The point is higher than its slope's base by the lift of all the hose between them.
spec fn is_on_its_slope(point: Point) -> Bool {
  feed = point.feed else return false
  distance = feed.offset + feed.length
  base = 434 * feed.slope.base
  is_lift_rounded_down(feed.slope, distance, point.elevation.least.units - base)
    and is_lift_rounded_up(feed.slope, distance, point.elevation.most.units - base)
}

spec fn is_renumbered(point: Point, moved: Point, at: Int) -> Bool {
  feed = point.feed else return false
  new_feed = moved.feed else return false
  new_feed.from == (if feed.from >= at { feed.from + 1 } else { feed.from })
    and moved == Point { ..point, feed: Stretch { ..feed, from: new_feed.from } }
}

// Adds a pump `distance` along the stretch that feeds the point `at`. Its point takes the index
// `at`, and the count of couplings starts again there.
pub fn Layout.split(self, at: Size, distance: Length, pump: Frozen<Placed>) -> Layout {
  require at < @points.size and @points[at].feed is some(stretch) and distance < stretch.length
  claim is_split_of(self, result, at, pump.value) and result.points[at].feed?.length == distance

  end = @points[at]
  feed = end.feed else panic("the point has a feed")
  near = Stretch { ..feed, length: distance }
  far = Stretch {
    ..feed,
    from: at,
    line_before: 0,
    offset: feed.offset + distance,
    length: feed.length - distance,
  }

  // It's measured from the slope's base, so that the order in which pumps are added doesn't matter.
  climb = Stretch { ..feed, offset: 0, length: far.offset }
  base = psi_per_foot * feed.slope.base
  elevation = Elevation { least: base + climb.least_lift(), most: base + climb.most_lift() }

  var points = copy @points[..at]
  points.push(Point { name: pump.name, number: end.number, elevation, feed: near, relay: pump })
  points.push(Point { ..end, feed: far })
  for each in at + 1..@points.size { points.push(@points[each].renumbered(at)) }
  Layout { pump: @pump, spare: @spare, points, twin: @twin }
}

// This point, once another has been inserted at the index `at`.
fn Point.renumbered(self, at: Size) -> Point {
  claim is_renumbered(self, result, at)

  feed = @feed else panic("only the pump has no feed")
  Point {
    ..self,
    feed: Stretch { ..feed, from: if feed.from >= at { feed.from + 1 } else { feed.from } },
  }
}
