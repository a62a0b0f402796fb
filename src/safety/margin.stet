// How far a plan stays from the limits of its pumps and hoses.
part of safety

// Every pump and every hose has at least `margin` whole psi to spare.
pub spec fn leaves(plan: Plan, margin: Int) -> Bool {
  headroom = margin * 1000
  share = plan.pumping.share
  can_supply(plan.flow, share, plan.flowing[0].units + headroom)
    and (if share == 0 and plan.flow.layout.twin is some(idle) {
      can_add(idle.model, 0, headroom)
    } else {
      true
    })
    and (not is_first_idle(plan) or can_add(plan.flow.layout.pump, 0, headroom))
    and every at in 0..plan.flowing.size { has_headroom_at(plan, at, headroom) }
}

// The same for any pump at a point and the hose that feeds it, in thousandths of a psi.
pub spec fn has_headroom_at(plan: Plan, at: Int, headroom: Int) -> Bool {
  point = plan.flow.layout.points.get(at) else return true
  if point.relay is some(relay)
      and not can_add(relay.model, plan.flow.gpm[at], added_at(plan, at) + headroom) {
    return false
  }

  feed = point.feed else return true
  bears_at_most(plan, feed, at, feed.hose.rated_psi.units - headroom)
}

// The whole psi to spare, in whichever pump or hose is nearest its limit.
pub fn Safe.margin(self) -> Int {
  claim every margin: Int { leaves(@plan, margin) == (margin <= result) }

  var least = @plan.first_duty().safe_reserve()
  if @plan.twin_duty() is some(duty) { least = min(least, duty.safe_reserve()) }
  for at, point in @plan.flow.layout.points {
    if @plan.relay_duty(at) is some(duty) { least = min(least, duty.safe_reserve()) }
    if point.feed is some(feed) { least = min(least, @plan.hose_margin(feed, at)) }
  }

  round_down(least)
}
