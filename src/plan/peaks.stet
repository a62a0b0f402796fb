// The most that each hose has to bear.
part of plan

// The highest pressure in `feed`, which is the stretch that ends at the point `at`.
pub fn Plan.peak(self, feed: Stretch, at: Size) -> Psi {
  // It's the least figure that covers both the running pumps and the water above.
  claim every limit: Int {
    (result.units <= limit) == bears_at_most(self, feed, at, limit)
  }

  points = @flow.layout.points
  bottom = min(points[feed.from].elevation.least, points[at].elevation.least)
  max(@pumped_peak(feed, at), @tops[at] - bottom)
}

pub spec fn bears_at_most(plan: Plan, feed: Stretch, at: Int, limit: Int) -> Bool {
  highest_in(plan, plan.standing, feed, at).units <= limit
    and weighs_at_most(plan.flow.layout, feed, at, limit)
}

// The highest pressure that the running pumps put in that stretch.
fn Plan.pumped_peak(self, feed: Stretch, at: Size) -> Psi {
  max(@pumping.leaving(feed.from, @standing[feed.from]), @standing[at])
}

// The pressure at whichever end of that stretch has more.
pub spec fn highest_in(plan: Plan, psi: [Psi], feed: Stretch, at: Int) -> Psi {
  start = psi.get(feed.from) else 0
  max(sent_on(plan.pumping, feed.from, start), psi.get(at) else 0)
}

// How far the peak stays below the hose's rating. It's negative if the hose would burst.
pub fn Plan.hose_margin(self, feed: Stretch, at: Size) -> Psi {
  feed.hose.rated_psi - @peak(feed, at)
}
