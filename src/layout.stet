// A hose lay, with the tables' figures for all of its equipment.
import ./tables { Hose, Nozzle, Pump }
import ./units { Height, Length }

// `from` is the index of the point where it starts.
pub data Stretch { from: Size, hose: Frozen<Hose>, length: Length }

// The first pump, a junction or a nozzle. A shut nozzle is just the end of its hose.
pub data Point { name: Text, height: Height, feed: Stretch? = none, open_nozzle: Nozzle? = none }

// The points form a tree. The first is the pump, and each of the others is fed from an earlier one.
pub spec fn is_tree(points: [Point]) -> Bool {
  points.size > 0 and every at, point in points {
    if point.feed is some(feed) { feed.from < at } else { at == 0 }
  }
}

pub type Layout {
  pub readonly pump: Pump,
  pub readonly spare: Pump,
  pub readonly points: List<Point>,
}
  claim is_tree(@points)

pub fn Layout.new(take pump: Pump, take spare: Pump, take points: List<Point>) -> Layout {
  proved require is_tree(points)

  Layout { pump, spare, points }
}

// `split` is the same hose on the same ground as `whole`, with one more point, at the index `at`,
// partway along the stretch that fed that index.
pub spec fn is_split_of(whole: Layout, split: Layout, at: Int) -> Bool {
  split.pump == whole.pump
    and split.spare == whole.spare
    and 0 <= at < whole.points.size
    and split.points.size == whole.points.size + 1
    and every each in 0..at { split.points[each] == whole.points[each] }
    and are_parts_of(whole, whole.points[at], split.points[at], split.points[at + 1], at)
    and every each in at + 1..whole.points.size {
      is_renumbered(whole.points[each], split.points[each + 1], at)
    }
}

spec fn are_parts_of(whole: Layout, point: Point, middle: Point, end: Point, at: Int) -> Bool {
  feed = point.feed else return false
  near = middle.feed else return false
  far = end.feed else return false
  start = whole.points.get(feed.from) else return false
  rise = end.height - start.height
  near.from == feed.from
    and far.from == at
    and near.hose == feed.hose
    and far.hose == feed.hose
    and near.length + far.length == feed.length
    and min(start.height, end.height) <= middle.height <= max(start.height, end.height)
    and is_on_slope(middle.height - start.height, near.length, rise, feed.length)
    and middle.open_nozzle is none
    and end == Point { ..point, feed: far }
}

// On a slope that gains `rise` over `length`, the ground gains `part` over `distance`, or less than
// a foot more. The same goes for what a downhill slope loses.
spec fn is_on_slope(part: Int, distance: Int, rise: Int, length: Int) -> Bool {
  if rise >= 0 {
    part * length <= rise * distance < (part + 1) * length
  } else {
    (part - 1) * length < rise * distance <= part * length
  }
}

spec fn is_renumbered(point: Point, moved: Point, at: Int) -> Bool {
  feed = point.feed else return false
  new_feed = moved.feed else return false
  new_feed.from == (if feed.from >= at { feed.from + 1 } else { feed.from })
    and moved == Point { ..point, feed: Stretch { ..feed, from: new_feed.from } }
}

// Adds a point `distance` along the stretch that feeds the point `at`, on an even slope. The new
// point takes the index `at`.
pub fn Layout.split(self, at: Size, distance: Length, name: Str) -> Layout {
  require at < @points.size and @points[at].feed is some(stretch) and distance < stretch.length
  claim is_split_of(self, result, at)
  claim result.points[at].name == name and result.points[at].feed?.length == distance

  end = @points[at]
  feed = end.feed else panic("the point has a feed")
  height = height_along(@points[feed.from].height, end.height, distance, feed.length)
  var points = copy @points[..at]
  points.push(Point { name, height, feed: Stretch { ..feed, length: distance } })
  points.push(Point { ..end, feed: Stretch { ..feed, from: at, length: feed.length - distance } })
  for each in at + 1..@points.size { points.push(@points[each].renumbered(at)) }
  Layout { pump: @pump, spare: @spare, points }
}

// The height partway along a stretch, rounded to a foot toward its start.
fn height_along(start: Height, end: Height, distance: Length, length: Length) -> Height {
  require distance < length
  claim min(start, end) <= result <= max(start, end)
  claim is_on_slope(result - start, distance, end - start, length)

  start + (end - start) * distance / length
}

// This point, once another has been inserted at the index `at`.
fn Point.renumbered(self, at: Size) -> Point {
  claim is_renumbered(self, result, at)

  feed = @feed else panic("only the pump has no feed")
  Point {
    ..self,
    feed: Stretch { ..feed, from: if feed.from >= at { feed.from + 1 } else { feed.from } },
  }
}
