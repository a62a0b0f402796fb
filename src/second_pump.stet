// Searches for a place for one more pump, the spare. The search only suggests plans: `Safe.of`
// decides.
part proofs/second_pump

import ./flow { Flow }
import ./layout { Layout, Placed, Stretch, adds_relay, adds_twin, is_split_of }
import ./request { max_placed, second_pump_name }
import ./safety { Safe }
import ./settings { best_settings, is_unsafe }
import ./share { best_share, is_best_share }
import ./units { Gpm, Length }

// `proposed` is the layout with the spare added, beside the first pump or at a free coupling, and
// with nothing else changed.
pub spec fn adds_a_pump(layout: Layout, proposed: Layout) -> Bool {
  spare = Placed { name: second_pump_name, model: layout.spare }
  adds_twin(layout, proposed, spare) or any at in 0..layout.points.size {
    (adds_relay(layout, proposed, at, spare) and is_coupling(layout, at))
      or adds_along(layout, proposed, at, spare)
  }
}

// The same for a free coupling on the stretch that feeds the point `at`.
spec fn adds_along(layout: Layout, proposed: Layout, at: Int, spare: Placed) -> Bool {
  is_split_of(layout, proposed, at, spare)
    and ends_at_coupling(proposed, at)
    and is_apart(proposed, at)
}

// Nobody has to cut a hose to put a pump in at this point, since a stretch leaves it a whole number
// of sections along its line.
spec fn is_coupling(layout: Layout, at: Int) -> Bool {
  any point in layout.points {
    point.feed is some(feed) and feed.from == at and feed.line_before % feed.hose.section_feet == 0
  }
}

// The same for a point that the hose arrives at after a whole number of sections.
spec fn ends_at_coupling(layout: Layout, at: Int) -> Bool {
  layout.points.get(at)?.feed is some(feed)
    and (feed.line_before + feed.length) % feed.hose.section_feet == 0
}

// A pump that splits a stretch is not at that stretch's end, or where another pump splits it.
spec fn is_apart(layout: Layout, at: Int) -> Bool {
  near = layout.points.get(at)?.feed else return false
  far = layout.points.get(at + 1)?.feed else return false
  far.length > 0 and (near.length > 0 or not layout.is_partway(near.from))
}

// No free place for the spare makes the layout safe, at any settings.
pub spec fn is_past_saving(layout: Layout) -> Bool {
  every other: Safe { not adds_a_pump(layout, other.plan.flow.layout) }
}

// Tries beside the first pump, and then at each free coupling in the request's order, even on a
// shut branch. Returns the safe plan with the widest margin, and of equals the first.
pub fn best_proposal(flow: Flow, share: Gpm) -> Safe? {
  proved require is_best_share(flow, share)
  claim if result is some(safe) { adds_a_pump(flow.layout, safe.plan.flow.layout) }
  claim if result is none and flow.layout.placed_count() < 8 { is_past_saving(flow.layout) }

  if flow.layout.placed_count() >= max_placed { return none }
  spare = Frozen.of(Placed { name: second_pump_name, model: flow.layout.spare })
  var best: Safe? = none
  if flow.layout.twin is none {
    beside = flow_through(flow, flow.layout.with_twin(spare))
    keep_better(edit best, beside, best_share(beside))
  }

  for at, point in flow.layout.points {
    invariant if best is none { fails_before(flow.layout, spare.value, at) }

    try_along(edit best, flow, share, at, spare)
    if has_coupling(flow.layout, at) and point.relay is none {
      keep_better(edit best, flow_through(flow, flow.layout.with_relay(at, spare)), share)
    }
  }

  best
}

// Tries each free coupling on the stretch that feeds the point `at`.
fn try_along(edit best: Safe?, flow: Flow, share: Gpm, at: Size, spare: Frozen<Placed>) {
  proved require is_best_share(flow, share)
  claim best == old best
    or (best is some(safe) and adds_along(flow.layout, safe.plan.flow.layout, at, spare.value))
  claim if best is none {
    every other: Safe {
      not adds_along(flow.layout, other.plan.flow.layout, at, spare.value)
    }
  }

  feed = flow.layout.points[at].feed else return
  proof no_coupling_between(feed, feed.first_coupling())
  for distance in feed.first_coupling()..feed.length by feed.hose.section_feet {
    invariant best == old best
      or (best is some(safe) and adds_along(flow.layout, safe.plan.flow.layout, at, spare.value))
    invariant if best is none { fails_along(flow.layout, spare.value, at, distance) }

    prove (feed.line_before + distance) % feed.hose.section_feet == 0
    proof no_coupling_between(feed, distance)
    if distance == 0 and flow.layout.is_partway(feed.from) { continue }
    split = flow.layout.split(at, distance, spare)
    proof only_one_split(flow.layout, split, at, spare.value)
    keep_better(edit best, flow_through(flow, split), share)
  }
}

fn has_coupling(layout: Layout, at: Size) -> Bool {
  claim result == is_coupling(layout, at)

  layout.points.any(next => {
    next.feed is some(leaving) and leaving.from == at and leaving.first_coupling() == 0
  })
}

// `layout` is that of `before`, with one more pump.
fn flow_through(before: Flow, take layout: Layout) -> Flow {
  claim result.layout == old layout and result.gpm[0] == before.gpm[0]

  after = Flow.through(layout) catch _ { panic("adding a pump puts no hose past its table") }

  // This can't happen either, but nothing proves that. The check gives the claim above, by which
  // the best share is still the best with the spare in the line. `is_past_saving` relies on that.
  if after.gpm[0] != before.gpm[0] { panic("adding a pump doesn't change the demand") }
  after
}

fn keep_better(edit best: Safe?, flow: Flow, share: Gpm) {
  claim best == old best or (best is some(safe) and safe.plan.flow == flow)
  claim if best is none and is_best_share(flow, share) { is_unsafe(flow.layout) }

  to_beat = best?.margin() else -1
  best = best_settings(flow, share, to_beat + 1) else return
}
