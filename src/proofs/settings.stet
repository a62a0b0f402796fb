// Why the settings that are worked back from the nozzles are as good as any others.
part of settings

// The most pressure that may enter the stretch to a point, for it and those beyond it to hold.
spec fn ceiling_for(feed: Stretch, drop: Psi, beyond: Psi?) -> Int {
  rating = feed.hose.rated_psi.units
  min(rating, min(rating, beyond?.units else rating) + drop.units)
}

// Each ceiling is the lowest of those for the stretches that leave its point. Only the stretches
// that end at the point `first` or later are counted.
spec fn are_ceilings(layout: Layout, drops: [Psi], ceilings: [Psi?], first: Int) -> Bool {
  points = layout.points
  drops.size == points.size and ceilings.size == points.size and every at, point in points {
    (if at >= first and point.feed is some(feed) {
      ceilings[feed.from] is some(most) and most.units <= ceiling_for(feed, drops[at], ceilings[at])
    } else {
      true
    })
      and if ceilings[at] is some(most) {
        any next, end in points {
          next >= first
            and end.feed is some(feed)
            and feed.from == at
            and most.units == ceiling_for(feed, drops[next], ceilings[next])
        }
      } else {
        true
      }
  }
}

// The least pressure that has to arrive at a point that water flows through.
spec fn arrival(flow: Flow, at: Int, outlet: Psi, ceiling: Psi?, margin: Size?) -> Int {
  point = flow.layout.points.get(at) else return 0
  own = point.open_nozzle?.psi.units else 0
  unaided = max(own, outlet.units)
  relay = point.relay else return unaided
  fed = max(own, relay.model.min_intake_psi.units)
  psi = margin else return min(unaided, fed)
  wanted = (outlet.units.ceil_div(1000) + psi) * 1000
  most = relay.model.capacity_at(flow.gpm[at]) else return unaided
  if ceiling is some(highest) and wanted > highest.units { return unaided }
  min(unaided, max(fed, wanted - most.units))
}

spec fn Needs.arrival_at(self, flow: Flow, at: Int, margin: Size?) -> Int {
  arrival(flow, at, @outlets.get(at) else 0, @ceilings.get(at) else none, margin)
}

// Each outlet needs the most of what's needed by the stretches that leave it, or else nothing. Only
// the points from `first` on are counted.
spec fn are_needs(flow: Flow, drops: [Psi], needs: Needs, margin: Size?, first: Int) -> Bool {
  points = flow.layout.points
  drops.size == points.size
    and needs.outlets.size == points.size
    and needs.ceilings.size == points.size
    and needs.at_water
      == (if first == 0 and flow.gpm[0] > 0 {
        needs.arrival_at(flow, 0, margin).ceil_div(1000)
      } else {
        0
      })
    and (every at, point in points {
      if at >= first and flow.gpm[at] > 0 and point.feed is some(feed) {
        needs.outlets[feed.from].units >= needs.arrival_at(flow, at, margin) + drops[at].units
      }
    })
    and every at, outlet in needs.outlets {
      outlet >= 0
        and (outlet == 0 or any next, end in points {
          next >= first
            and flow.gpm[next] > 0
            and end.feed?.from == at
            and outlet.units == needs.arrival_at(flow, next, margin) + drops[next].units
        })
    }
}

// A pump is set to what its outlet needs, unless that much is already arriving.
spec fn is_set_for(flow: Flow, needs: Needs, pumping: Pumping, at: Int, arriving: Psi) -> Bool {
  outlet = needs.outlets.get(at) else return false
  gpm = flow.gpm.get(at) else return false
  pumping.relay_setting(at)
    == if gpm > 0 and arriving < outlet { outlet.units.ceil_div(1000) } else { 0 }
}

spec fn follows(plan: Plan, drops: [Psi], needs: Needs, margin: Size?) -> Bool {
  layout = plan.flow.layout
  are_pressures(layout, drops, plan.pumping, plan.flowing)
    and are_needs(plan.flow, drops, needs, margin, 0)
    and are_ceilings(layout, standing_drops(layout), needs.ceilings, 0)
    and drops == flowing_drops(plan.flow)
    and plan.pumping.setting == needs.at_water
    and every at, arriving in plan.flowing {
      is_set_for(plan.flow, needs, plan.pumping, at, arriving)
    }
}

proof fn gets_enough(plan: Plan, drops: [Psi], needs: Needs, margin: Size?, at: Int) {
  require follows(plan, drops, needs, margin), 0 <= at < drops.size, plan.flow.gpm[at] > 0
  decreases at
  claim plan.flowing[at].units >= needs.arrival_at(plan.flow, at, margin)

  feed = plan.flow.layout.points[at].feed else return
  gets_enough(plan, drops, needs, margin, feed.from)
  prove is_set_for(plan.flow, needs, plan.pumping, feed.from, plan.flowing[feed.from])
  prove sent_on(plan.pumping, feed.from, plan.flowing[feed.from]) >= needs.outlets[feed.from]
}

proof fn delivers_all(plan: Plan, drops: [Psi], needs: Needs, margin: Size?) {
  require follows(plan, drops, needs, margin)
  claim delivers(plan)

  prove every at in 0..drops.size {
    if plan.flow.gpm[at] > 0 {
      plan.flowing[at].units >= needs.arrival_at(plan.flow, at, margin)
    }
  } by {
    gets_enough(plan, drops, needs, margin, at)
  }
}

// With its nozzles shut, the plan sends on no more from a point than leaves this margin under the
// point's ceiling.
spec fn is_under(plan: Plan, ceilings: [Psi?], at: Int, margin: Int) -> Bool {
  arriving = plan.standing.get(at) else return true
  most = (ceilings.get(at) else none) else return true
  sent_on(plan.pumping, at, arriving).units + margin * 1000 <= most.units
}

// No plan can pass a ceiling, and still leave the margin in every hose.
proof fn must_stay_under(other: Plan, drops: [Psi], ceilings: [Psi?], margin: Int, at: Int) {
  require are_pressures(other.flow.layout, drops, other.pumping, other.standing)
  require are_ceilings(other.flow.layout, drops, ceilings, 0)
  require leaves(other, margin), 0 <= at < drops.size
  decreases drops.size - at
  claim is_under(other, ceilings, at, margin)

  prove every next in at + 1..drops.size {
    is_under(other, ceilings, next, margin) and has_headroom_at(other, next, margin * 1000)
  } by {
    must_stay_under(other, drops, ceilings, margin, next)
  }
}

// No plan can do with less pressure than was worked out for a point.
proof fn must_get(other: Plan, drops: [Psi], needs: Needs, margin: Size?, at: Int) {
  require are_pressures(other.flow.layout, drops, other.pumping, other.flowing)
  require are_needs(other.flow, drops, needs, margin, 0), meets(other, other.flow, margin)
  require if margin is some(psi) {
    every each in 0..drops.size { is_under(other, needs.ceilings, each, psi) }
  }

  require 0 <= at < drops.size, other.flow.gpm[at] > 0
  decreases drops.size - at
  claim sent_on(other.pumping, at, other.flowing[at]) >= needs.outlets[at]
  claim other.flowing[at].units >= needs.arrival_at(other.flow, at, margin)

  prove every next in at + 1..drops.size {
    if other.flow.gpm[next] > 0 {
      other.flowing[next].units >= needs.arrival_at(other.flow, next, margin)
    }
  } by {
    must_get(other, drops, needs, margin, next)
  }
}

// A pump only runs if it's under its ceiling, so a plan that starts under them stays under.
proof fn stays_under(plan: Plan, drops: [Psi], needs: Needs, margin: Size, at: Int) {
  require follows(plan, drops, needs, margin), 0 <= at < drops.size
  require if needs.ceilings[0] is some(most) { (needs.at_water + margin) * 1000 <= most.units }
  decreases at
  claim is_under(plan, needs.ceilings, at, margin)

  prove is_set_for(plan.flow, needs, plan.pumping, at, plan.flowing[at])

  if plan.flow.gpm[at] > 0 { gets_enough(plan, drops, needs, margin, at) }
  if plan.flow.layout.points[at].feed is some(feed) {
    stays_under(plan, drops, needs, margin, feed.from)
  }
}

// What the settings can't change, such as the weight of the water, is as it is in `other`.
proof fn keeps_headroom(
  plan: Plan,
  drops: [Psi],
  needs: Needs,
  margin: Size,
  other: Plan,
  at: Int,
) {
  require follows(plan, drops, needs, margin), 0 <= at < drops.size
  require other.flow == plan.flow, has_headroom_at(other, at, margin * 1000)
  require every each in 0..drops.size { is_under(plan, needs.ceilings, each, margin) }
  claim has_headroom_at(plan, at, margin * 1000)

  if plan.flow.gpm[at] > 0 { gets_enough(plan, drops, needs, margin, at) }
}

proof fn is_as_good(plan: Plan, drops: [Psi], needs: Needs, margin: Size?, other: Plan) {
  require follows(plan, drops, needs, margin), delivers(plan), meets(other, plan.flow, margin)
  claim is_no_higher(plan, other)
  claim if is_best_share(plan.flow, plan.pumping.share) { meets(plan, plan.flow, margin) }

  if margin is some(psi) {
    prove every at in 0..drops.size { is_under(other, needs.ceilings, at, psi) } by {
      must_stay_under(other, standing_drops(plan.flow.layout), needs.ceilings, psi, at)
    }
  }

  prove every at in 0..drops.size {
    if plan.flow.gpm[at] > 0 {
      sent_on(other.pumping, at, other.flowing[at]) >= needs.outlets[at]
        and other.flowing[at].units >= needs.arrival_at(plan.flow, at, margin)
    }
  } by {
    must_get(other, drops, needs, margin, at)
  }

  if margin is some(psi) {
    prove every at in 0..drops.size { is_under(plan, needs.ceilings, at, psi) } by {
      stays_under(plan, drops, needs, psi, at)
    }

    prove every at in 0..drops.size { has_headroom_at(plan, at, psi * 1000) } by {
      keeps_headroom(plan, drops, needs, psi, other, at)
    }

    if plan.flow.layout.twin is some(twin) and other.pumping.share > 0 {
      more_flow_gets_less_pressure(twin.model, 0, other.pumping.share)
    }

    if other.pumping.share < plan.flow.gpm[0] {
      more_flow_gets_less_pressure(plan.flow.layout.pump, 0, plan.flow.gpm[0] - other.pumping.share)
    }
  }
}

proof fn leaves_less(plan: Plan, more: Int, less: Int) {
  require leaves(plan, more), less <= more
  claim leaves(plan, less)
}

// A plan that delivers the water is safe just if it leaves a margin of 0 or more.
proof fn safe_is_a_margin(plan: Plan) {
  require delivers(plan)
  claim leaves(plan, 0) == (hoses_hold(plan, plan.standing) and pumps_cope(plan))

  if pumps_cope(plan) { prove has_headroom_at_water(plan, 0) }
  if leaves(plan, 0) {
    prove every at, _ in plan.flow.layout.points { has_headroom_at(plan, at, 0) }
  }
}

proof fn any_margin_is_safe(plan: Plan, margin: Size) {
  require delivers(plan)
  claim if leaves(plan, margin) { hoses_hold(plan, plan.standing) and pumps_cope(plan) }
}

proof fn safe_plans_meet_zero(flow: Flow) {
  claim every other: Plan {
    if other.flow.layout == flow.layout and is_safe(other) { meets(other, flow, 0) }
  } by {
    safe_is_a_margin(other)
    only_one_flow(flow, other.flow)
  }
}
