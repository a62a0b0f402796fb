// How far a plan stays from the limits of its pumps and hoses.
part of safety

// Every pump and every hose has at least `margin` whole psi to spare.
pub spec fn leaves(plan: Plan, margin: Int) -> Bool {
  headroom = margin * 1000
  can_supply(plan.flow, plan.pumping.share, plan.flowing[0].units)
    and has_headroom_at_water(plan, headroom)
    and every at in 0..plan.flowing.size { has_headroom_at(plan, at, headroom) }
}

// Each pump at the water, running or stopped, could add so many more thousandths of a psi.
pub spec fn has_headroom_at_water(plan: Plan, headroom: Int) -> Bool {
  share = plan.pumping.share
  rest = plan.flow.gpm[0] - share
  can_add(plan.flow.layout.pump, rest, setting_at_water(plan, rest) * 1000 + headroom)
    and if plan.flow.layout.twin is some(twin) {
      can_add(twin.model, share, setting_at_water(plan, share) * 1000 + headroom)
    } else {
      true
    }
}

// The same for any pump at a point, and for the hose that feeds it.
pub spec fn has_headroom_at(plan: Plan, at: Int, headroom: Int) -> Bool {
  point = plan.flow.layout.points.get(at) else return true
  if point.relay is some(relay)
      and not can_add(relay.model, plan.flow.gpm[at], added_at(plan, at) + headroom) {
    return false
  }

  feed = point.feed else return true
  bears_at_most(plan, feed, at, feed.hose.rated_psi.units - headroom)
}

// The whole psi to spare, in whichever pump or hose is nearest its limit.
pub fn Safe.margin(self) -> Int {
  claim every margin: Int { leaves(@plan, margin) == (margin <= result) }

  var least = @plan.first_duty().safe_reserve()
  if @plan.twin_duty() is some(duty) { least = min(least, duty.safe_reserve()) }
  prove every headroom: Int {
    has_headroom_at_water(@plan, headroom) == (headroom <= least.units)
  }

  for at, point in @plan.flow.layout.points {
    if @plan.relay_duty(at) is some(duty) { least = min(least, duty.safe_reserve()) }
    if point.feed is some(feed) { least = min(least, @plan.hose_margin(feed, at)) }
  }

  round_down(least)
}
