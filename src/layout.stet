// A hose lay, with the tables' figures for all of its equipment.
import ./tables { Hose, Nozzle, Pump }
import ./units { Feet, Length, Psi, Run, psi_per_foot }

// The ground gains `rise` feet of height for every `run` feet of hose.
pub data Slope { rise: Feet, run: Run }

// `from` is the index of the point where it starts. A line of hose may run on through several
// stretches, and `line_before` is how much of it comes before this one.
pub data Stretch {
  from: Size,
  hose: Frozen<Hose>,
  line_before: Length,
  length: Length,
  slope: Slope,
}

// How far it is from the stretch's start to the line's next coupling, which may be past its end.
pub fn Stretch.first_coupling(self) -> Length {
  claim result < @hose.section_feet and (@line_before + result) % @hose.section_feet == 0

  (-@line_before).floor_mod(@hose.section_feet)
}

// A stretch's lift is the pressure that its rise costs, which is negative downhill. For part of a
// slope, it may lie between two thousandths of a psi. This is the lower of them.
pub fn Stretch.least_lift(self) -> Psi {
  claim is_lift_rounded_down(self, result.units)

  Psi.units((psi_per_foot.units * @slope.rise * @length).floor_div(@slope.run))
}

// The higher of them.
pub fn Stretch.most_lift(self) -> Psi {
  claim is_lift_rounded_up(self, result.units)

  Psi.units((psi_per_foot.units * @slope.rise * @length).ceil_div(@slope.run))
}

// `units` is in thousandths of a psi, and each foot of rise costs 434 of them.
pub spec fn is_lift_rounded_down(stretch: Stretch, units: Int) -> Bool {
  slope = stretch.slope
  units * slope.run <= 434 * slope.rise * stretch.length < (units + 1) * slope.run
}

pub spec fn is_lift_rounded_up(stretch: Stretch, units: Int) -> Bool {
  slope = stretch.slope
  (units - 1) * slope.run < 434 * slope.rise * stretch.length <= units * slope.run
}

// A height above the first pump, as the pressure that it costs. It lies between these two, which
// differ only partway along a slope.
pub data Elevation { least: Psi = 0, most: Psi = 0 }

// The first pump, a junction or a nozzle. A shut nozzle is just the end of its hose.
pub data Point {
  name: Text,
  elevation: Elevation = Elevation {},
  feed: Stretch? = none,
  open_nozzle: Nozzle? = none,
}

// The points form a tree. The first is the pump, and each of the others is fed from an earlier one.
pub spec fn is_tree(points: [Point]) -> Bool {
  points.size > 0 and every at, point in points {
    if point.feed is some(feed) { feed.from < at } else { at == 0 }
  }
}

pub type Layout {
  pub readonly pump: Pump,
  pub readonly spare: Pump,
  pub readonly points: List<Point>,
}
  claim is_tree(@points)

pub fn Layout.new(take pump: Pump, take spare: Pump, take points: List<Point>) -> Layout {
  proved require is_tree(points)

  Layout { pump, spare, points }
}

// `split` is the same hose on the same ground as `whole`, with one more point, at the index `at`,
// partway along the stretch that fed that index.
pub spec fn is_split_of(whole: Layout, split: Layout, at: Int) -> Bool {
  split.pump == whole.pump
    and split.spare == whole.spare
    and 0 <= at < whole.points.size
    and split.points.size == whole.points.size + 1
    and every each in 0..at { split.points[each] == whole.points[each] }
    and are_parts_of(whole.points[at], split.points[at], split.points[at + 1], at)
    and is_on_its_slope(split.points, at)
    and every each in at + 1..whole.points.size {
      is_renumbered(whole.points[each], split.points[each + 1], at)
    }
}

spec fn are_parts_of(point: Point, middle: Point, end: Point, at: Int) -> Bool {
  feed = point.feed else return false
  near = middle.feed else return false
  far = end.feed else return false
  near.from == feed.from
    and far.from == at
    and near.hose == feed.hose
    and far.hose == feed.hose
    and near.line_before == feed.line_before
    and far.line_before == feed.line_before + near.length
    and near.length + far.length == feed.length
    and near.slope == feed.slope
    and far.slope == feed.slope
    and middle.open_nozzle is none
    and end == Point { ..point, feed: far }
}

// The point is higher than its stretch's start by that stretch's lift.
spec fn is_on_its_slope(points: [Point], at: Int) -> Bool {
  point = points.get(at) else return false
  feed = point.feed else return false
  start = points.get(feed.from) else return false
  is_lift_rounded_down(feed, point.elevation.least.units - start.elevation.least.units)
    and is_lift_rounded_up(feed, point.elevation.most.units - start.elevation.most.units)
}

spec fn is_renumbered(point: Point, moved: Point, at: Int) -> Bool {
  feed = point.feed else return false
  new_feed = moved.feed else return false
  new_feed.from == (if feed.from >= at { feed.from + 1 } else { feed.from })
    and moved == Point { ..point, feed: Stretch { ..feed, from: new_feed.from } }
}

// Adds a point `distance` along the stretch that feeds the point `at`. The new point takes the
// index `at`.
pub fn Layout.split(self, at: Size, distance: Length, name: Str) -> Layout {
  require at < @points.size and @points[at].feed is some(stretch) and distance < stretch.length
  claim is_split_of(self, result, at)
  claim result.points[at].name == name and result.points[at].feed?.length == distance

  end = @points[at]
  feed = end.feed else panic("the point has a feed")
  near = Stretch { ..feed, length: distance }
  far = Stretch {
    ..feed,
    from: at,
    line_before: feed.line_before + distance,
    length: feed.length - distance,
  }

  start = @points[feed.from].elevation
  elevation = Elevation {
    least: start.least + near.least_lift(),
    most: start.most + near.most_lift(),
  }

  var points = copy @points[..at]
  points.push(Point { name, elevation, feed: near })
  points.push(Point { ..end, feed: far })
  for each in at + 1..@points.size { points.push(@points[each].renumbered(at)) }
  Layout { pump: @pump, spare: @spare, points }
}

// This point, once another has been inserted at the index `at`.
fn Point.renumbered(self, at: Size) -> Point {
  claim is_renumbered(self, result, at)

  feed = @feed else panic("only the pump has no feed")
  Point {
    ..self,
    feed: Stretch { ..feed, from: if feed.from >= at { feed.from + 1 } else { feed.from } },
  }
}
