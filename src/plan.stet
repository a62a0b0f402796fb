// A layout with its pumps set, and the figures that follow. safety.stet says whether it's safe.
part plan/peaks, plan/duties, plan/nozzles

import ./flow { Flow }
import ./layout { Layout, Stretch }
import ./pressure { Pumping, are_pressures, flowing_drops, pressures, sent_on, standing_drops }
import ./tables { Pump }
import ./units { Gpm, Psi, Setting, round_down }
import ./weight { are_tops, water_tops, weighs_at_most }

pub type Plan {
  pub readonly flow: Flow,
  pub readonly pumping: Pumping,
  pub readonly flowing: List<Psi>,   // at each point, while the open nozzles flow
  pub readonly standing: List<Psi>,  // at each point, once they're all shut
  pub readonly tops: List<Psi>,      // the elevation of the water above each point's stretch
}
  claim are_pressures(@flow.layout, flowing_drops(@flow), @pumping, @flowing)
  claim are_pressures(@flow.layout, standing_drops(@flow.layout), @pumping, @standing)
  claim are_tops(@flow.layout, @tops)

pub fn Plan.new(take flow: Flow, take pumping: Pumping) -> Plan {
  claim result.flow == old flow and result.pumping == old pumping

  flowing = pressures(flow.layout, flowing_drops(flow), pumping)
  standing = pressures(flow.layout, standing_drops(flow.layout), pumping)
  tops = water_tops(flow.layout)
  Plan { flow, pumping, flowing, standing, tops }
}

// Every open nozzle gets its rated pressure, and its water gets over every ridge on the way.
pub spec fn serves_nozzles(plan: Plan) -> Bool {
  every at, point in plan.flow.layout.points {
    (plan.flow.gpm[at] == 0 or plan.flowing[at] >= 0)
      and if point.open_nozzle is some(nozzle) { plan.flowing[at] >= nozzle.psi } else { true }
  }
}

// Neither these pressures from the pumps, nor the weight of the water above, puts either end of any
// hose over its rating.
pub spec fn hoses_hold(plan: Plan, psi: [Psi]) -> Bool {
  psi.size == plan.flow.layout.points.size and every at, point in plan.flow.layout.points {
    if point.feed is some(feed) {
      sent_on(plan.pumping, feed.from, psi[feed.from]) <= feed.hose.rated_psi
        and psi[at] <= feed.hose.rated_psi
        and weighs_at_most(plan.flow.layout, feed, at, feed.hose.rated_psi.units)
    }
  }
}

// The pump can add so many thousandths of a psi at this flow.
pub spec fn can_add(pump: Pump, gpm: Int, units: Int) -> Bool {
  pump.capacity_at(gpm) is some(most) and units <= most.units
}

// The pumps at the water can give so many, if one beside the first takes `share` of the flow.
// Either may take none, and is then left stopped.
pub spec fn can_supply(flow: Flow, share: Gpm, units: Int) -> Bool {
  demand = flow.gpm[0]
  if share == 0 { return can_add(flow.layout.pump, demand, units) }
  twin = flow.layout.twin else return false
  0 < share <= demand
    and (share == demand or can_add(flow.layout.pump, demand - share, units))
    and can_add(twin.model, share, units)
}

// What a pump in the line adds at a point, in thousandths of a psi.
pub spec fn added_at(plan: Plan, at: Int) -> Int {
  arriving = plan.flowing.get(at) else return 0
  sent_on(plan.pumping, at, arriving).units - arriving.units
}

// Each running pump is fed, and each that water flows through is within its table.
pub spec fn pumps_cope(plan: Plan) -> Bool {
  feeds_pumps(plan)
    and can_supply(plan.flow, plan.pumping.share, plan.flowing[0].units)
    and every at, point in plan.flow.layout.points {
      if point.relay is some(relay) and plan.flow.gpm[at] > 0 {
        can_add(relay.model, plan.flow.gpm[at], added_at(plan, at))
      }
    }
}

// Each pump in the line that water flows through is stopped, or gets the pressure that its intake
// needs. Nothing else in the line adds any.
pub spec fn feeds_pumps(plan: Plan) -> Bool {
  every at, point in plan.flow.layout.points {
    if point.relay is some(relay) and plan.flow.gpm[at] > 0 {
      plan.pumping.relay_setting(at) == 0 or plan.flowing[at] >= relay.model.min_intake_psi
    } else {
      plan.pumping.relay_setting(at) == 0
    }
  }
}

// Only one of these can be approved or proposed.
pub type Safe { pub readonly plan: Plan }
  claim serves_nozzles(@plan) and hoses_hold(@plan, @plan.standing) and pumps_cope(@plan)

pub fn Safe.of(take plan: Plan) -> Safe? {
  claim if result is some(safe) {
    safe.plan == old plan
  } else {
    not (serves_nozzles(old plan)
      and hoses_hold(old plan, (old plan).standing)
      and pumps_cope(old plan))
  }

  if plan.starves_a_point() or plan.bursts_a_hose() or plan.overworks_a_pump() { return none }
  Safe { plan }
}

// Each stretch takes its lift from the pressure, and any amount of friction.
spec fn are_possible(layout: Layout, drops: [Psi]) -> Bool {
  drops.size == layout.points.size and every at, point in layout.points {
    if point.feed is some(feed) { drops[at] >= feed.least_lift() }
  }
}

// Any of the pumps may be turned down. One that has stopped is at 0, and still lets water through.
spec fn is_turned_down(planned: Pumping, now: Pumping) -> Bool {
  now.setting <= planned.setting
    and every at, setting in now.relays { setting <= planned.relay_setting(at) }
}

// Whichever nozzles the crew shuts or opens, and so whatever the friction becomes, and whichever
// pumps stop, no hose bursts.
pub proof fn no_hose_ever_bursts(safe: Safe, drops: [Psi], now: Pumping, psi: [Psi]) {
  require are_possible(safe.plan.flow.layout, drops), is_turned_down(safe.plan.pumping, now)
  require are_pressures(safe.plan.flow.layout, drops, now, psi)
  claim hoses_hold(safe.plan, psi)

  // Friction only lowers a pressure, so the worst case for a hose is when nothing flows.
  prove every at in 0..psi.size { psi[at] <= safe.plan.standing[at] }
}

// The least pressure that has to arrive at a point. None if no water has to get there.
pub fn need(flow: Flow, at: Size) -> Psi? {
  if flow.layout.points[at].open_nozzle is some(nozzle) { return nozzle.psi }
  if flow.gpm[at] == 0 { none } else { 0 }
}

fn Plan.starves_a_point(self) -> Bool {
  claim result == not serves_nozzles(self)

  any at, psi in @flowing { need(@flow, at) is some(least) and psi < least }
}

// Whichever nozzles the crew shuts and whichever pumps stop, the pumps put no more in a hose than
// its peak allows for.
pub proof fn no_peak_is_passed(plan: Plan, drops: [Psi], now: Pumping, psi: [Psi]) {
  require are_possible(plan.flow.layout, drops), is_turned_down(plan.pumping, now)
  require are_pressures(plan.flow.layout, drops, now, psi)
  claim every at, point in plan.flow.layout.points {
    if point.feed is some(feed) {
      highest_in(plan, psi, feed, at) <= highest_in(plan, plan.standing, feed, at)
    }
  }

  // The peaks are taken from the standing pressures, which any friction only lowers.
  prove every at in 0..psi.size { psi[at] <= plan.standing[at] }
}

fn Plan.bursts_a_hose(self) -> Bool {
  claim result == not hoses_hold(self, @standing)

  any at, point in @flow.layout.points { point.feed is some(feed) and @hose_margin(feed, at) < 0 }
}

fn Plan.starves_a_pump(self) -> Bool {
  claim result == not feeds_pumps(self)

  any at, point in @flow.layout.points {
    is_running = @pumping.relay_setting(at) != 0
    match point.relay {
      some(relay) if @flow.gpm[at] > 0 => is_running and @flowing[at] < relay.model.min_intake_psi
      else => is_running
    }
  }
}

fn Plan.overworks_a_pump(self) -> Bool {
  claim result == not pumps_cope(self)

  share = @pumping.share
  @starves_a_pump()
    or @first_duty().reserve() is none
    or (share != 0 and not (0 < share <= @flow.gpm[0] and @twin_duty()?.reserve() is not none))
    or any at, gpm in @flow.gpm {
      gpm > 0 and @relay_duty(at) is some(duty) and duty.reserve() is none
    }
}

// Every pump and every hose has at least `margin` whole psi to spare.
pub spec fn leaves(plan: Plan, margin: Int) -> Bool {
  spare = margin * 1000
  share = plan.pumping.share
  can_supply(plan.flow, share, plan.flowing[0].units + spare)
    and (if share == 0 and plan.flow.layout.twin is some(idle) {
      can_add(idle.model, 0, spare)
    } else {
      true
    })
    and (not is_first_idle(plan) or can_add(plan.flow.layout.pump, 0, spare))
    and every at in 0..plan.flowing.size { has_spare_at(plan, at, spare) }
}

// The same for any pump at a point and the hose that feeds it, in thousandths of a psi.
pub spec fn has_spare_at(plan: Plan, at: Int, spare: Int) -> Bool {
  point = plan.flow.layout.points.get(at) else return true
  if point.relay is some(relay)
      and not can_add(relay.model, plan.flow.gpm[at], added_at(plan, at) + spare) {
    return false
  }

  feed = point.feed else return true
  bears_at_most(plan, feed, at, feed.hose.rated_psi.units - spare)
}

// The whole psi to spare, in whichever pump or hose is nearest its limit.
pub fn Safe.margin(self) -> Int {
  claim every margin: Int { leaves(@plan, margin) == (margin <= result) }

  var least = @plan.first_duty().safe_reserve()
  if @plan.twin_duty() is some(duty) { least = min(least, duty.safe_reserve()) }
  for at, point in @plan.flow.layout.points {
    if @plan.relay_duty(at) is some(duty) { least = min(least, duty.safe_reserve()) }
    if point.feed is some(feed) { least = min(least, @plan.hose_margin(feed, at)) }
  }

  round_down(least)
}
