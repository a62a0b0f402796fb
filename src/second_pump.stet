// Searches for a place for a second pump. The search only suggests plans: `Safe.of` decides.
import ./flow { Flow }
import ./layout { Layout, Placed, adds_relay, adds_twin, is_split_of }
import ./one_pump { shortfall }
import ./plan { Plan, Safe, need }
import ./pressure { Pumping }
import ./request { second_pump_name }
import ./units { Gpm, Psi, Setting, round_down, round_up }
import ./weight { last_valves }

// `proposed` is the layout with the spare added, beside the first pump or at a coupling, and with
// nothing else changed.
pub spec fn adds_a_pump(layout: Layout, proposed: Layout) -> Bool {
  spare = Placed { name: second_pump_name, model: layout.spare }
  adds_twin(layout, proposed, spare) or any at in 0..layout.points.size {
    (adds_relay(layout, proposed, at, spare) and is_coupling(layout, at))
      or (is_split_of(layout, proposed, at, spare) and ends_at_coupling(proposed, at))
  }
}

// Nobody has to cut a hose to put a pump in at this point, since a stretch leaves it a whole number
// of sections along its line.
spec fn is_coupling(layout: Layout, at: Int) -> Bool {
  any point in layout.points {
    point.feed is some(feed) and feed.from == at and feed.line_before % feed.hose.section_feet == 0
  }
}

// The same for a point that the hose arrives at after a whole number of sections.
spec fn ends_at_coupling(layout: Layout, at: Int) -> Bool {
  layout.points.get(at)?.feed is some(feed)
    and (feed.line_before + feed.length) % feed.hose.section_feet == 0
}

// Tries beside the first pump, and then at each coupling that water flows through, in the request's
// order. Returns the safe plan with the widest margin, and of equals the first.
pub fn best_plan(flow: Flow) -> Safe? {
  claim if result is some(safe) { adds_a_pump(flow.layout, safe.plan.flow.layout) }

  spare = Frozen.of(Placed { name: second_pump_name, model: flow.layout.spare })
  var best: Safe? = none
  keep_better(edit best, side_by_side_plan(flow_through(flow.layout.with_twin(spare))))
  for at, point in flow.layout.points {
    invariant if best is some(safe) { adds_a_pump(flow.layout, safe.plan.flow.layout) }

    if flow.gpm[at] == 0 { continue }
    if point.feed is some(feed) {
      for distance in feed.first_coupling()..feed.length by feed.hose.section_feet {
        prove (feed.line_before + distance) % feed.hose.section_feet == 0
        try_relay(edit best, flow_through(flow.layout.split(at, distance, spare)), at)
      }
    }

    has_coupling = flow.layout.points.any(next => {
      next.feed is some(leaving) and leaving.from == at and leaving.first_coupling() == 0
    })

    if has_coupling {
      try_relay(edit best, flow_through(flow.layout.with_relay(at, spare)), at)
    }
  }

  best
}

fn flow_through(take layout: Layout) -> Flow {
  Flow.through(layout) catch _ { panic("a pump changes no flow") }
}

fn keep_better(edit best: Safe?, take candidate: Plan?) {
  claim best == old best or (best is some(safe) and safe.plan == old candidate)

  safe = Safe.of(candidate else return) else return
  if best is some(rival) and rival.margin() >= safe.margin() { return }
  best = safe
}

// Shares the flow so that the harder-worked pump has the most to spare. None if every way of
// sharing it is past a pump's table.
fn side_by_side_plan(flow: Flow) -> Plan? {
  claim if result is some(plan) { plan.flow == flow }

  demand = flow.gpm[0]
  var best: (Gpm, Psi)? = none
  for share in 1..demand {
    spare_capacity = flow.layout.spare.capacity_at(share) else break
    first_capacity = flow.layout.pump.capacity_at(demand - share) else continue
    capacity = min(first_capacity, spare_capacity)
    if best is some((_, most)) and most >= capacity { continue }
    best = (share, capacity)
  }

  (best_share, _) = try best
  Plan(flow, Pumping { ..one_pump.lowest_plan(flow).pumping, share: best_share })
}

// Tries a relay at the point `at`, with its best settings.
fn try_relay(edit best: Safe?, take flow: Flow, at: Size) {
  claim best == old best or (best is some(safe) and safe.plan.flow == old flow)

  first_capacity = flow.layout.pump.capacity_at(flow.gpm[0]) else return
  relay_capacity = flow.layout.spare.capacity_at(flow.gpm[at]) else return
  idle = Plan(flow, Pumping { setting: 0 })
  (lowest, outlet_need) = needs(idle, at)
  var relays: List<Setting> = List.filled(flow.gpm.size, 0)
  relays[at] = round_up(outlet_need)

  // Below `floor` the first pump leaves the relay too much to add, and above `ceiling` it overworks
  // itself or a hose. Halfway between, both have the same to spare.
  floor = relays[at] - round_down(idle.flowing[at] + relay_capacity)
  ceiling = round_down(idle.headroom(first_capacity))
  setting = max(lowest, (floor + ceiling).floor_div(2))
  keep_better(edit best, Plan(flow, Pumping { setting, relays }))

  // If the first pump can serve every nozzle, the relay is only there for its valve. It then
  // needn't add even the fraction of a psi by which its setting was rounded up.
  unaided = max(lowest, round_up(outlet_need - idle.flowing[at]))
  if unaided <= ceiling {
    relays[at] = round_down(outlet_need)
    keep_better(edit best, Plan(idle.flow, Pumping { setting: unaided, relays }))
  }
}

// The lowest setting at which the first pump serves its own points and the relay's intake, and the
// pressure that the rest need at the relay's outlet. In `idle`, the first pump is alone and set
// to 0.
fn needs(idle: Plan, relay_at: Size) -> (Setting, Psi) {
  layout = idle.flow.layout
  var first = max(0, round_up(layout.spare.min_intake_psi - idle.flowing[relay_at]))
  var outlet: Psi = 0
  for at, valve in last_valves(layout) {
    if valve is none {
      first = max(first, shortfall(idle, at))
    } else if need(idle.flow, at) is some(least) {
      outlet = max(outlet, least + idle.flowing[relay_at] - idle.flowing[at])
    }
  }

  (first, outlet)
}
