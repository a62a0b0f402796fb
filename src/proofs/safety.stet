// Why it's enough to judge the hoses with every nozzle shut and every pump at its setting.
part of safety

// Each stretch takes its lift from the pressure, and any amount of friction.
spec fn are_possible(layout: Layout, drops: [Psi]) -> Bool {
  drops.size == layout.points.size and every at, point in layout.points {
    if point.feed is some(feed) { drops[at] >= feed.least_lift() }
  }
}

// Any of the pumps may be turned down. One that has stopped is at 0, and still lets water through.
spec fn is_turned_down(planned: Pumping, now: Pumping) -> Bool {
  now.setting <= planned.setting
    and every at, setting in now.relays { setting <= planned.relay_setting(at) }
}

// Whichever nozzles the crew shuts or opens, and so whatever the friction becomes, and whichever
// pumps stop, no hose bursts.
pub proof fn no_hose_ever_bursts(safe: Safe, drops: [Psi], now: Pumping, psi: [Psi]) {
  require are_possible(safe.plan.flow.layout, drops), is_turned_down(safe.plan.pumping, now)
  require are_pressures(safe.plan.flow.layout, drops, now, psi)
  claim hoses_hold(safe.plan, psi)

  // Friction only lowers a pressure, so the worst case for a hose is when nothing flows.
  prove every at in 0..psi.size { psi[at] <= safe.plan.standing[at] }
}

// Whichever nozzles the crew shuts and whichever pumps stop, the pumps put no more in a hose than
// its peak allows for.
pub proof fn no_peak_is_passed(plan: Plan, drops: [Psi], now: Pumping, psi: [Psi]) {
  require are_possible(plan.flow.layout, drops), is_turned_down(plan.pumping, now)
  require are_pressures(plan.flow.layout, drops, now, psi)
  claim every at, point in plan.flow.layout.points {
    if point.feed is some(feed) {
      highest_in(plan, psi, feed, at) <= highest_in(plan, plan.standing, feed, at)
    }
  }

  // The peaks are taken from the standing pressures, which any friction only lowers.
  prove every at in 0..psi.size { psi[at] <= plan.standing[at] }
}
