// The only way to get a Safe. Each check is proved to agree with one of the promises.
part of safety

pub fn Safe.of(take plan: Plan) -> Safe? {
  claim if result is some(safe) { safe.plan == old plan } else { not is_safe(old plan) }

  if starves_a_point(plan) or bursts_a_hose(plan) { return none }
  if starves_a_pump(plan) or overworks_a_pump(plan) { return none }
  Safe { plan }
}

fn starves_a_point(plan: Plan) -> Bool {
  claim result == not serves_nozzles(plan)

  any at, psi in plan.flowing { need(plan.flow, at) is some(least) and psi < least }
}

// The least pressure that has to arrive at a point. None if no water has to get there.
pub fn need(flow: Flow, at: Size) -> Psi? {
  if flow.layout.points[at].open_nozzle is some(nozzle) { return nozzle.psi }
  if flow.gpm[at] == 0 { none } else { 0 }
}

fn bursts_a_hose(plan: Plan) -> Bool {
  claim result == not hoses_hold(plan, plan.standing)

  any at, point in plan.flow.layout.points {
    point.feed is some(feed) and plan.hose_margin(feed, at) < 0
  }
}

fn starves_a_pump(plan: Plan) -> Bool {
  claim result == not feeds_pumps(plan)

  any at, point in plan.flow.layout.points {
    is_running = plan.pumping.relay_setting(at) != 0
    match point.relay {
      some(relay) if plan.flow.gpm[at] > 0 =>
        is_running and plan.flowing[at] < relay.model.min_intake_psi
      else => is_running
    }
  }
}

fn overworks_a_pump(plan: Plan) -> Bool {
  claim result == not is_within_capacity(plan)

  share = plan.pumping.share
  can_draw = 0 <= share <= plan.flow.gpm[0]
    and supply(plan.flow, share) is some(most)
    and plan.flowing[0] <= most
  not can_draw or any at, gpm in plan.flow.gpm {
    gpm > 0 and plan.relay_duty(at) is some(duty) and duty.reserve() is none
  }
}

// The most pressure that the pumps at the water can give, if one beside the first takes `share`.
// None if there's no such pump to take it, or a flow is past its pump's table.
pub fn supply(flow: Flow, share: Gpm) -> Psi? {
  proved require share == 0 or 0 < share <= flow.gpm[0]
  claim every units: Int {
    can_supply(flow, share, units) == (result is some(most) and units <= most.units)
  }

  first = try flow.layout.pump.capacity_at(flow.gpm[0] - share)
  if share == 0 { return first }
  twin = try flow.layout.twin
  second = try twin.model.capacity_at(share)
  if share == flow.gpm[0] { second } else { min(first, second) }
}
