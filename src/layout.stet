// A hose lay, with the tables' figures for all of its equipment.
import ./tables { Hose, Nozzle, Pump }
import ./units { Height, Length }

// `from` is the index of the point where it starts.
pub data Stretch { from: Size, hose: Frozen<Hose>, length: Length }

// The first pump, a junction or a nozzle. A shut nozzle is just the end of its hose.
pub data Point { name: Text, height: Height, feed: Stretch? = none, open_nozzle: Nozzle? = none }

// The points form a tree. The first is the pump, and each of the others is fed from an earlier one.
pub spec fn is_tree(points: [Point]) -> Bool {
  points.size > 0 and every at, point in points {
    if point.feed is some(feed) { feed.from < at } else { at == 0 }
  }
}

pub type Layout {
  pub readonly pump: Pump,
  pub readonly spare: Pump,
  pub readonly points: List<Point>,
}
  claim is_tree(@points)

pub fn Layout.new(take pump: Pump, take spare: Pump, take points: List<Point>) -> Layout {
  proved require is_tree(points)

  Layout { pump, spare, points }
}
