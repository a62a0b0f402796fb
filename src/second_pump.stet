// Searches for a place for a second pump. The search only suggests plans: `Safe.of` decides.
import ./flow { Flow }
import ./layout { Layout, Point, is_split_of }
import ./one_pump { shortfall }
import ./plan { Plan, Safe, need }
import ./pressure { Pumping, Relay }
import ./request { second_pump_name }
import ./units { Gpm, Psi, Setting, round_down, round_up }

// The plan adds a second pump to this layout, and changes nothing else.
pub spec fn adds_a_pump(layout: Layout, plan: Plan) -> Bool {
  match plan.pumping.second {
    none => false
    some(:beside(_)) => plan.flow.layout == layout
    some(:relay(relay)) => plan.flow.layout == layout
      or (is_split_of(layout, plan.flow.layout, relay.at)
        and is_pump_at_coupling(plan.flow.layout.points[relay.at]))
  }
}

// Nobody has to cut a hose to put the pump in.
spec fn is_pump_at_coupling(point: Point) -> Bool {
  point.name == second_pump_name
    and point.feed is some(feed)
    and feed.length % feed.hose.section_feet == 0
}

// Tries beside the first pump, and then at each coupling and point that water flows through, in the
// request's order. Returns the safe plan with the widest margin, and of equals the first.
pub fn best_plan(flow: Flow) -> Safe? {
  claim if result is some(safe) { adds_a_pump(flow.layout, safe.plan) }

  var best: Safe? = none
  keep_better(edit best, side_by_side_plan(flow))
  for at, point in flow.layout.points {
    invariant if best is some(safe) { adds_a_pump(flow.layout, safe.plan) }

    if flow.gpm[at] == 0 { continue }
    if point.feed is some(feed) {
      for distance in 0..feed.length by feed.hose.section_feet {
        split = Flow.through(flow.layout.split(at, distance, second_pump_name)) catch _ {
          panic("a split changes no flow")
        }

        prove distance % feed.hose.section_feet == 0
        keep_better(edit best, relay_plan(split, at))
      }
    }

    if point.open_nozzle is none { keep_better(edit best, relay_plan(flow, at)) }
  }

  best
}

fn keep_better(edit best: Safe?, take candidate: Plan?) {
  claim best == old best or (best is some(safe) and safe.plan == old candidate)

  safe = Safe.of(candidate else return) else return
  if best is some(rival) and rival.margin() >= safe.margin() { return }
  best = safe
}

// Shares the flow so that the harder-worked pump has the most to spare. None if every way of
// sharing it is past a pump's table.
fn side_by_side_plan(flow: Flow) -> Plan? {
  claim if result is some(plan) {
    plan.flow == flow and plan.pumping.second is some(:beside(_))
  }

  demand = flow.gpm[0]
  var best: (Gpm, Psi)? = none
  for share in 1..demand {
    spare_capacity = flow.layout.spare.capacity_at(share) else break
    first_capacity = flow.layout.pump.capacity_at(demand - share) else continue
    capacity = min(first_capacity, spare_capacity)
    if best is some((_, most)) and most >= capacity { continue }
    best = (share, capacity)
  }

  (best_share, _) = try best
  Plan(flow, Pumping { ..one_pump.lowest_plan(flow).pumping, second: :beside(best_share) })
}

// The best settings for a relay at the point `at`. None if a flow is past its pump's table.
fn relay_plan(take flow: Flow, at: Size) -> Plan? {
  claim if result is some(plan) {
    plan.flow == old flow and plan.pumping.second is some(:relay(relay)) and relay.at == at
  }

  first_capacity = try flow.layout.pump.capacity_at(flow.gpm[0])
  relay_capacity = try flow.layout.spare.capacity_at(flow.gpm[at])
  idle = Plan(flow, Pumping { setting: 0 })
  (lowest, relay_setting) = lowest_settings(idle, at)

  // Below `floor` the first pump leaves the relay too much to add, and above `ceiling` it overworks
  // itself or a hose. Halfway between, both have the same to spare.
  floor = relay_setting - round_down(idle.flowing[at] + relay_capacity)
  ceiling = round_down(idle.least_hose_margin(first_capacity))
  setting = max(lowest, (floor + ceiling).floor_div(2))
  Plan(flow, Pumping { setting, second: :relay(Relay { at, setting: relay_setting }) })
}

// The lowest setting at which the first pump serves its own points and the relay's intake, and the
// lowest at which the relay serves the rest. In `idle`, the first pump is alone and set to 0.
fn lowest_settings(idle: Plan, relay_at: Size) -> (Setting, Setting) {
  layout = idle.flow.layout
  var first = max(0, round_up(layout.spare.min_intake_psi - idle.flowing[relay_at])), second = 0
  var is_beyond = List<Bool>()
  for at, point in layout.points {
    is_beyond.push(point.feed is some(feed) and (feed.from == relay_at or is_beyond[feed.from]))
    if not is_beyond[at] {
      first = max(first, shortfall(idle, at))
    } else if need(idle.flow, at) is some(least) {
      second = max(second, round_up(least + idle.flowing[relay_at] - idle.flowing[at]))
    }
  }

  (first, second)
}
