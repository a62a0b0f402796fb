// A layout with its pumps set, and the test of whether that's safe.
import ./flow { Flow }
import ./layout { Layout, Stretch }
import ./pressure { Pumping, are_pressures, flowing_drops, pressures, sent_on, standing_drops }
import ./tables { Pump }
import ./units { Gpm, Psi, Setting, round_down }
import ./weight { are_tops, bears_on, water_tops }

pub type Plan {
  pub readonly flow: Flow,
  pub readonly pumping: Pumping,
  pub readonly flowing: List<Psi>,   // at each point, while the open nozzles flow
  pub readonly standing: List<Psi>,  // at each point, once they're all shut
  pub readonly tops: List<Psi>,      // the elevation of the water above each point's stretch
}
  claim are_pressures(@flow.layout, flowing_drops(@flow), @pumping, @flowing)
  claim are_pressures(@flow.layout, standing_drops(@flow.layout), @pumping, @standing)
  claim are_tops(@flow.layout, @tops)

pub fn Plan.new(take flow: Flow, take pumping: Pumping) -> Plan {
  claim result.flow == old flow and result.pumping == old pumping

  flowing = pressures(flow.layout, flowing_drops(flow), pumping)
  standing = pressures(flow.layout, standing_drops(flow.layout), pumping)
  tops = water_tops(flow.layout)
  Plan { flow, pumping, flowing, standing, tops }
}

// Every open nozzle gets its rated pressure, and its water gets over every ridge on the way.
pub spec fn serves_nozzles(plan: Plan) -> Bool {
  every at, point in plan.flow.layout.points {
    (plan.flow.gpm[at] == 0 or plan.flowing[at] >= 0)
      and if point.open_nozzle is some(nozzle) { plan.flowing[at] >= nozzle.psi } else { true }
  }
}

// Neither these pressures from the pumps, nor the weight of the water above, puts either end of any
// hose over its rating.
pub spec fn hoses_hold(plan: Plan, psi: [Psi]) -> Bool {
  psi.size == plan.flow.layout.points.size and every at, point in plan.flow.layout.points {
    if point.feed is some(feed) {
      sent_on(plan.pumping, feed.from, psi[feed.from]) <= feed.hose.rated_psi
        and psi[at] <= feed.hose.rated_psi
        and weighs_at_most(plan.flow.layout, feed, at, feed.hose.rated_psi.units)
    }
  }
}

// No water that bears on `feed`, which ends at the point `at`, puts more than `limit` on either
// end. That's in thousandths of a psi.
spec fn weighs_at_most(layout: Layout, feed: Stretch, at: Int, limit: Int) -> Bool {
  points = layout.points
  0 <= at < points.size and feed.from < points.size and every source, point in points {
    if bears_on(layout, source, at) {
      point.elevation.most.units - points[feed.from].elevation.least.units <= limit
        and point.elevation.most.units - points[at].elevation.least.units <= limit
    }
  }
}

// The pump can add so many thousandths of a psi at this flow.
pub spec fn can_add(pump: Pump, gpm: Int, units: Int) -> Bool {
  pump.capacity_at(gpm) is some(most) and units <= most.units
}

// The pumps at the water can give so many, if one beside the first takes `share` of the flow.
// Either may take none, and is then left stopped.
pub spec fn can_supply(flow: Flow, share: Gpm, units: Int) -> Bool {
  demand = flow.gpm[0]
  if share == 0 { return can_add(flow.layout.pump, demand, units) }
  twin = flow.layout.twin else return false
  0 < share <= demand
    and (share == demand or can_add(flow.layout.pump, demand - share, units))
    and can_add(twin.model, share, units)
}

// What a pump in the line adds at a point, in thousandths of a psi.
pub spec fn added_at(plan: Plan, at: Int) -> Int {
  arriving = plan.flowing.get(at) else return 0
  sent_on(plan.pumping, at, arriving).units - arriving.units
}

// Each running pump is fed, and each that water flows through is within its table.
pub spec fn pumps_cope(plan: Plan) -> Bool {
  feeds_pumps(plan)
    and can_supply(plan.flow, plan.pumping.share, plan.flowing[0].units)
    and every at, point in plan.flow.layout.points {
      if point.relay is some(relay) and plan.flow.gpm[at] > 0 {
        can_add(relay.model, plan.flow.gpm[at], added_at(plan, at))
      }
    }
}

// Each pump in the line that water flows through is stopped, or gets the pressure that its intake
// needs. Nothing else in the line adds any.
pub spec fn feeds_pumps(plan: Plan) -> Bool {
  every at, point in plan.flow.layout.points {
    if point.relay is some(relay) and plan.flow.gpm[at] > 0 {
      plan.pumping.relay_setting(at) == 0 or plan.flowing[at] >= relay.model.min_intake_psi
    } else {
      plan.pumping.relay_setting(at) == 0
    }
  }
}

// Only one of these can be approved or proposed.
pub type Safe { pub readonly plan: Plan }
  claim serves_nozzles(@plan) and hoses_hold(@plan, @plan.standing) and pumps_cope(@plan)

pub fn Safe.of(take plan: Plan) -> Safe? {
  claim if result is some(safe) {
    safe.plan == old plan
  } else {
    not (serves_nozzles(old plan)
      and hoses_hold(old plan, (old plan).standing)
      and pumps_cope(old plan))
  }

  if plan.starves_a_point() or plan.bursts_a_hose() or plan.overworks_a_pump() { return none }
  Safe { plan }
}

// Each stretch takes its lift from the pressure, and any amount of friction.
spec fn are_possible(layout: Layout, drops: [Psi]) -> Bool {
  drops.size == layout.points.size and every at, point in layout.points {
    if point.feed is some(feed) { drops[at] >= feed.least_lift() }
  }
}

// Any of the pumps may be turned down. One that has stopped is at 0, and still lets water through.
spec fn is_turned_down(planned: Pumping, now: Pumping) -> Bool {
  now.setting <= planned.setting
    and every at, setting in now.relays { setting <= planned.relay_setting(at) }
}

// Whichever nozzles the crew shuts or opens, and so whatever the friction becomes, and whichever
// pumps stop, no hose bursts.
pub proof fn no_hose_ever_bursts(safe: Safe, drops: [Psi], now: Pumping, psi: [Psi]) {
  require are_possible(safe.plan.flow.layout, drops), is_turned_down(safe.plan.pumping, now)
  require are_pressures(safe.plan.flow.layout, drops, now, psi)
  claim hoses_hold(safe.plan, psi)

  // Friction only lowers a pressure, so the worst case for a hose is when nothing flows.
  prove every at in 0..psi.size { psi[at] <= safe.plan.standing[at] }
}

// The least pressure that has to arrive at a point. None if no water has to get there.
pub fn need(flow: Flow, at: Size) -> Psi? {
  if flow.layout.points[at].open_nozzle is some(nozzle) { return nozzle.psi }
  if flow.gpm[at] == 0 { none } else { 0 }
}

fn Plan.starves_a_point(self) -> Bool {
  claim result == not serves_nozzles(self)

  any at, psi in @flowing { need(@flow, at) is some(least) and psi < least }
}

pub spec fn bears_at_most(plan: Plan, feed: Stretch, at: Int, limit: Int) -> Bool {
  highest_in(plan, plan.standing, feed, at).units <= limit
    and weighs_at_most(plan.flow.layout, feed, at, limit)
}

// The highest pressure in `feed`, which is the stretch that ends at the point `at`.
pub fn Plan.peak(self, feed: Stretch, at: Size) -> Psi {
  // It's the least figure that covers both the running pumps and the water above.
  claim every limit: Int {
    (result.units <= limit) == bears_at_most(self, feed, at, limit)
  }

  points = @flow.layout.points
  bottom = min(points[feed.from].elevation.least, points[at].elevation.least)
  max(@pumped_peak(feed, at), @tops[at] - bottom)
}

// The highest pressure that the running pumps put in that stretch.
fn Plan.pumped_peak(self, feed: Stretch, at: Size) -> Psi {
  max(@pumping.leaving(feed.from, @standing[feed.from]), @standing[at])
}

// The pressure at whichever end of that stretch has more.
spec fn highest_in(plan: Plan, psi: [Psi], feed: Stretch, at: Int) -> Psi {
  start = psi.get(feed.from) else 0
  max(sent_on(plan.pumping, feed.from, start), psi.get(at) else 0)
}

// Whichever nozzles the crew shuts and whichever pumps stop, the pumps put no more in a hose than
// its peak allows for.
pub proof fn no_peak_is_passed(plan: Plan, drops: [Psi], now: Pumping, psi: [Psi]) {
  require are_possible(plan.flow.layout, drops), is_turned_down(plan.pumping, now)
  require are_pressures(plan.flow.layout, drops, now, psi)
  claim every at, point in plan.flow.layout.points {
    if point.feed is some(feed) {
      highest_in(plan, psi, feed, at) <= highest_in(plan, plan.standing, feed, at)
    }
  }

  // The peaks are taken from the standing pressures, which any friction only lowers.
  prove every at in 0..psi.size { psi[at] <= plan.standing[at] }
}

// How far the peak stays below the hose's rating. It's negative if the hose would burst.
pub fn Plan.hose_margin(self, feed: Stretch, at: Size) -> Psi {
  feed.hose.rated_psi - @peak(feed, at)
}

fn Plan.bursts_a_hose(self) -> Bool {
  claim result == not hoses_hold(self, @standing)

  any at, point in @flow.layout.points { point.feed is some(feed) and @hose_margin(feed, at) < 0 }
}

// What a pump is asked to do, and the most pressure that it can add at that flow.
pub data Duty { setting: Setting, gpm: Gpm, added: Psi, capacity: Psi? }

// The pressure that the pump has to spare. None if it can't do this duty.
pub fn Duty.reserve(self) -> Psi? {
  claim if result is some(spare) { spare >= 0 and @capacity == @added + spare }
  claim (result is none) == not (@capacity is some(most) and @added <= most)

  capacity = try @capacity
  if @added <= capacity { capacity - @added } else { none }
}

// The same, for a duty in a safe plan.
pub fn Duty.safe_reserve(self) -> Psi { @reserve() else panic("the pumps of a safe plan cope") }

// The first pump is left stopped, since the one beside it takes all of the flow.
pub spec fn is_first_idle(plan: Plan) -> Bool { 0 < plan.pumping.share == plan.flow.gpm[0] }

pub fn Plan.first_duty(self) -> Duty {
  gpm = @flow.gpm[0] - @pumping.share
  setting = if gpm == 0 and @pumping.share > 0 { 0 } else { @pumping.setting }
  Duty { setting, gpm, added: Psi(setting), capacity: @flow.layout.pump.capacity_at(gpm) }
}

// None if there's no pump beside the first.
fn Plan.twin_duty(self) -> Duty? {
  twin = try @flow.layout.twin
  gpm = @pumping.share
  setting = if gpm == 0 { 0 } else { @pumping.setting }
  Duty { setting, gpm, added: Psi(setting), capacity: twin.model.capacity_at(gpm) }
}

// None if there's no pump in the line at this point.
fn Plan.relay_duty(self, at: Size) -> Duty? {
  relay = try @flow.layout.points[at].relay
  Duty {
    setting: @pumping.relay_setting(at),
    gpm: @flow.gpm[at],
    added: @pumping.leaving(at, @flowing[at]) - @flowing[at],
    capacity: relay.model.capacity_at(@flow.gpm[at]),
  }
}

// None if there's no placed pump or spare of this name.
pub fn Plan.duty_of(self, name: Str) -> Duty? {
  if @flow.layout.twin?.name == name { return @twin_duty() }
  @relay_duty(try @flow.layout.points.find_where(point => point.relay?.name == name))
}

fn Plan.starves_a_pump(self) -> Bool {
  claim result == not feeds_pumps(self)

  any at, point in @flow.layout.points {
    is_running = @pumping.relay_setting(at) != 0
    match point.relay {
      some(relay) if @flow.gpm[at] > 0 => is_running and @flowing[at] < relay.model.min_intake_psi
      else => is_running
    }
  }
}

fn Plan.overworks_a_pump(self) -> Bool {
  claim result == not pumps_cope(self)

  share = @pumping.share
  @starves_a_pump()
    or @first_duty().reserve() is none
    or (share != 0 and not (0 < share <= @flow.gpm[0] and @twin_duty()?.reserve() is not none))
    or any at, gpm in @flow.gpm {
      gpm > 0 and @relay_duty(at) is some(duty) and duty.reserve() is none
    }
}

// How much more than its rated pressure the open nozzle at a point gets, which the crew gates off.
// None if no nozzle is open there.
pub fn Plan.surplus(self, at: Size) -> Psi? {
  claim result?.units == excess(self, at)

  nozzle = try @flow.layout.points[at].open_nozzle
  @flowing[at] - nozzle.psi
}

// The same in thousandths of a psi, for claims.
spec fn excess(plan: Plan, at: Int) -> Int? {
  nozzle = try plan.flow.layout.points.get(at)?.open_nozzle
  psi = try plan.flowing.get(at)
  psi.units - nozzle.psi.units
}

// Of the points before `end`, none has a weaker open nozzle, and no earlier one has one as weak.
spec fn is_weakest(plan: Plan, weakest: Int, end: Int) -> Bool {
  least = excess(plan, weakest) else return false
  weakest < end and every at in 0..end {
    if excess(plan, at) is some(other) { least < other or (least == other and weakest <= at) }
  }
}

// The point of the open nozzle that would be the first to fall short.
pub fn Plan.weakest_nozzle(self) -> Size? {
  claim if result is some(weakest) {
    is_weakest(self, weakest, @flowing.size)
  } else {
    every point in @flow.layout.points { point.open_nozzle is none }
  }

  var weakest: (Size, Psi)? = none
  for at in 0..@flowing.size {
    invariant if weakest is some((point, least)) {
      is_weakest(self, point, at) and excess(self, point) == least.units
    } else {
      every each in 0..at { @flow.layout.points[each].open_nozzle is none }
    }

    surplus = @surplus(at) else continue
    if weakest is some((_, least)) and least <= surplus { continue }
    weakest = (at, surplus)
  }

  weakest?.0
}

// Every pump and every hose has at least `margin` whole psi to spare.
pub spec fn leaves(plan: Plan, margin: Int) -> Bool {
  spare = margin * 1000
  share = plan.pumping.share
  can_supply(plan.flow, share, plan.flowing[0].units + spare)
    and (if share == 0 and plan.flow.layout.twin is some(idle) {
      can_add(idle.model, 0, spare)
    } else {
      true
    })
    and (not is_first_idle(plan) or can_add(plan.flow.layout.pump, 0, spare))
    and every at in 0..plan.flowing.size { has_spare_at(plan, at, spare) }
}

// The same for any pump at a point and the hose that feeds it, in thousandths of a psi.
pub spec fn has_spare_at(plan: Plan, at: Int, spare: Int) -> Bool {
  point = plan.flow.layout.points.get(at) else return true
  if point.relay is some(relay)
      and not can_add(relay.model, plan.flow.gpm[at], added_at(plan, at) + spare) {
    return false
  }

  feed = point.feed else return true
  bears_at_most(plan, feed, at, feed.hose.rated_psi.units - spare)
}

// The whole psi to spare, in whichever pump or hose is nearest its limit.
pub fn Safe.margin(self) -> Int {
  claim every margin: Int { leaves(@plan, margin) == (margin <= result) }

  var least = @plan.first_duty().safe_reserve()
  if @plan.twin_duty() is some(duty) { least = min(least, duty.safe_reserve()) }
  for at, point in @plan.flow.layout.points {
    if @plan.relay_duty(at) is some(duty) { least = min(least, duty.safe_reserve()) }
    if point.feed is some(feed) { least = min(least, @plan.hose_margin(feed, at)) }
  }

  round_down(least)
}
