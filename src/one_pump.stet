// Finds the setting for a pump that works alone.
import ./flow { Flow }
import ./plan { Plan, Safe, hoses_hold, need, pumps_cope, serves_nozzles }
import ./pressure { Pumping, flowing_drops, setting_shifts_all, standing_drops }
import ./units { Setting, round_up }

// The plan with the lowest setting that serves every open nozzle, whether or not the pump and the
// hoses can take it.
pub fn lowest_plan(flow: Flow) -> Plan {
  claim result.flow == flow and is_lowest(result)

  idle = Plan(flow, Pumping { setting: 0 })
  lowest = Plan(flow, Pumping { setting: greatest_shortfall(idle) })
  prove every at in 0..flow.gpm.size {
    lowest.flowing[at].units == idle.flowing[at].units + lowest.pumping.setting * 1000
  } by {
    plans_differ_by_setting(idle, lowest, at)
  }

  lowest
}

// The point would be served if its pressure rose by `extra` psi.
pub spec fn would_serve(plan: Plan, at: Int, extra: Int) -> Bool {
  if not (0 <= at < plan.flowing.size) { return true }
  units = plan.flowing[at].units + extra * 1000
  match plan.flow.layout.points[at].open_nozzle {
    some(nozzle) => units >= nozzle.psi.units
    none => units >= 0 or plan.flow.gpm[at] == 0
  }
}

// The plan serves every nozzle with one pump, and wouldn't with one psi less.
pub spec fn is_lowest(plan: Plan) -> Bool {
  plan.pumping.relays.is_empty()
    and serves_nozzles(plan)
    and (plan.pumping.setting == 0
      or any at in 0..plan.flowing.size { not would_serve(plan, at, -1) })
}

// The most that any point lacks, in whole psi.
fn greatest_shortfall(plan: Plan) -> Setting {
  claim every at in 0..plan.flowing.size { would_serve(plan, at, result) }
  claim result == 0 or any at in 0..plan.flowing.size { not would_serve(plan, at, result - 1) }

  var greatest: Setting = 0
  for at in 0..plan.flowing.size { greatest = max(greatest, shortfall(plan, at)) }

  greatest
}

// What a point lacks, in whole psi.
pub fn shortfall(plan: Plan, at: Size) -> Setting {
  claim would_serve(plan, at, result)
  claim result == 0 or not would_serve(plan, at, result - 1)

  least = need(plan.flow, at) else return 0
  if plan.flowing[at] >= least { 0 } else { round_up(least - plan.flowing[at]) }
}

// If any setting is safe, so is the lowest. So there's no need to try the others.
pub proof fn lowest_is_safest(lowest: Plan, other: Safe) {
  require is_lowest(lowest), other.plan.flow == lowest.flow, other.plan.pumping.relays.is_empty()
  claim lowest.pumping.setting <= other.plan.pumping.setting
  claim hoses_hold(lowest, lowest.standing) and pumps_cope(lowest)

  gap = (other.plan.pumping.setting - lowest.pumping.setting) * 1000
  prove every at in 0..lowest.flowing.size {
    other.plan.flowing[at].units == lowest.flowing[at].units + gap
      and other.plan.standing[at].units == lowest.standing[at].units + gap
  } by {
    // A higher setting raises every pressure by the same amount, so it can't relieve a hose.
    plans_differ_by_setting(lowest, other.plan, at)
  }
}

proof fn plans_differ_by_setting(one: Plan, other: Plan, at: Int) {
  require one.pumping.relays.is_empty(), other.pumping.relays.is_empty()
  require one.flow == other.flow, 0 <= at < one.flowing.size

  spec gap = (other.pumping.setting - one.pumping.setting) * 1000
  claim other.flowing[at].units == one.flowing[at].units + gap
  claim other.standing[at].units == one.standing[at].units + gap

  layout = one.flow.layout
  flowing = flowing_drops(one.flow)
  standing = standing_drops(layout)
  setting_shifts_all(layout, flowing, one.pumping, one.flowing, other.pumping, other.flowing, at)
  setting_shifts_all(layout, standing, one.pumping, one.standing, other.pumping, other.standing, at)
}
