// What "safe" promises. Its parts check that as the server runs, measure how much margin a safe
// plan leaves, and prove that its hoses still hold when nozzles are shut or pumps stop.
part safety/checks, safety/margin, proofs/safety

import ./flow { Flow }
import ./layout { Layout }
import ./plan { Plan, bears_at_most, highest_in, setting_at_water }
import ./pressure { Pumping, are_pressures, sent_on }
import ./tables { Pump }
import ./units { Gpm, Psi, round_down }
import ./weight { weighs_at_most }

// Only one of these can be approved or proposed.
pub type Safe { pub readonly plan: Plan }
  claim is_safe(@plan)

// The hoses are judged with every nozzle shut, which `no_hose_ever_bursts` shows is the worst case.
pub spec fn is_safe(plan: Plan) -> Bool {
  serves_nozzles(plan) and hoses_hold(plan, plan.standing) and pumps_cope(plan)
}

// Every open nozzle gets its rated pressure, and its water gets over every ridge on the way.
pub spec fn serves_nozzles(plan: Plan) -> Bool {
  every at, point in plan.flow.layout.points {
    (plan.flow.gpm[at] == 0 or plan.flowing[at] >= 0)
      and if point.open_nozzle is some(nozzle) { plan.flowing[at] >= nozzle.psi } else { true }
  }
}

// Neither these pressures from the pumps, nor the weight of the water above, puts either end of any
// hose over its rating.
pub spec fn hoses_hold(plan: Plan, psi: [Psi]) -> Bool {
  psi.size == plan.flow.layout.points.size and every at, point in plan.flow.layout.points {
    if point.feed is some(feed) {
      sent_on(plan.pumping, feed.from, psi[feed.from]) <= feed.hose.rated_psi
        and psi[at] <= feed.hose.rated_psi
        and weighs_at_most(plan.flow.layout, feed, at, feed.hose.rated_psi.units)
    }
  }
}

pub spec fn pumps_cope(plan: Plan) -> Bool { feeds_pumps(plan) and is_within_capacity(plan) }

// Each pump in the line that water flows through is stopped, or gets the pressure that its intake
// needs. Nothing else in the line adds any.
pub spec fn feeds_pumps(plan: Plan) -> Bool {
  every at, point in plan.flow.layout.points {
    if point.relay is some(relay) and plan.flow.gpm[at] > 0 {
      plan.pumping.relay_setting(at) == 0 or plan.flowing[at] >= relay.model.min_intake_psi
    } else {
      plan.pumping.relay_setting(at) == 0
    }
  }
}

// Each pump that water flows through is within its table.
spec fn is_within_capacity(plan: Plan) -> Bool {
  can_supply(plan.flow, plan.pumping.share, plan.flowing[0].units)
    and every at, point in plan.flow.layout.points {
      if point.relay is some(relay) and plan.flow.gpm[at] > 0 {
        can_add(relay.model, plan.flow.gpm[at], added_at(plan, at))
      }
    }
}

// The pumps at the water can give so many, if one beside the first takes `share` of the flow.
// Either may take none, and is then left stopped.
pub spec fn can_supply(flow: Flow, share: Gpm, units: Int) -> Bool {
  demand = flow.gpm[0]
  if share == 0 { return can_add(flow.layout.pump, demand, units) }
  twin = flow.layout.twin else return false
  0 < share <= demand
    and (share == demand or can_add(flow.layout.pump, demand - share, units))
    and can_add(twin.model, share, units)
}

// The pump can add so many thousandths of a psi at this flow.
pub spec fn can_add(pump: Pump, gpm: Int, units: Int) -> Bool {
  pump.capacity_at(gpm) is some(most) and units <= most.units
}

// What a pump in the line adds at a point, in thousandths of a psi.
pub spec fn added_at(plan: Plan, at: Int) -> Int {
  arriving = plan.flowing.get(at) else return 0
  sent_on(plan.pumping, at, arriving).units - arriving.units
}
