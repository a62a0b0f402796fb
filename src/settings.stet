// Chooses the settings for the pumps that a layout has. Of all safe whole settings, it takes those
// with the widest margin, and of those the lowest, working outward from the water.
import ./flow { Flow }
import ./layout { Layout }
import ./plan { Plan, Safe, feeds_pumps, leaves, need, serves_nozzles }
import ./pressure { Pumping, flowing_drops, standing_drops }
import ./units { Gpm, Psi, Setting, round_up }

// No pump is set higher than in `other`, unless one that's nearer the water is set differently.
pub spec fn is_no_higher(plan: Plan, other: Plan) -> Bool {
  plan.pumping.setting <= other.pumping.setting and every at, psi in plan.flowing {
    if other.flowing.get(at) == psi {
      plan.pumping.relay_setting(at) <= other.pumping.relay_setting(at)
    }
  }
}

// None if no safe settings leave a margin of at least `least`.
pub fn best_plan(flow: Flow, share: Gpm, least: Size = 0) -> Safe? {
  claim if result is some(safe) { safe.plan.flow == flow and safe.plan.pumping.share == share }

  // Each round asks for a psi more than the last one found, and no table goes past 10,000.
  var best: Safe? = none, wanted = least
  while Safe.of(lowest_plan(flow, share, wanted)) is some(safe) {
    margin = safe.margin()
    if margin < wanted { break }
    wanted = margin + 1
    best = safe
  }

  best
}

// Every open nozzle is served and every pump is fed, whether or not the equipment can take it.
pub spec fn delivers(plan: Plan) -> Bool { serves_nozzles(plan) and feeds_pumps(plan) }

// The lowest settings that deliver the water. With a `margin`, each pump also feeds those beyond it
// hard enough for them to leave that margin. Without one, it serves only what it feeds directly.
pub fn lowest_plan(flow: Flow, share: Gpm, margin: Size?) -> Plan {
  claim result.flow == flow and result.pumping.share == share and delivers(result)

  drops = flowing_drops(flow)
  (setting, outlets) = needs(flow, drops, margin)
  var relays = List<Setting>(), sent = List<Psi>()
  for at, point in flow.layout.points {
    arriving = if point.feed is some(feed) { sent[feed.from] - drops[at] } else { Psi(setting) }
    is_running = flow.gpm[at] > 0 and arriving < outlets[at]
    relays.push(if is_running { round_up(outlets[at]) } else { 0 })
    sent.push(if is_running { Psi(relays[at]) } else { arriving })
  }

  Plan(flow, Pumping { setting, share, relays })
}

// Works back from the nozzles, to the first pump's lowest setting and the least pressure that has
// to leave each point.
fn needs(flow: Flow, drops: [Psi], margin: Size?) -> (Setting, List<Psi>) {
  points = flow.layout.points
  ceilings = ceilings_of(flow.layout)
  var first: Setting = 0, outlets: List<Psi> = List.filled(points.size, 0)
  for at, point in reverse points {
    least = least_arriving(flow, at, outlets[at], ceilings[at], margin) else continue
    match point.feed {
      some(feed) => outlets[feed.from] = max(outlets[feed.from], least + drops[at])
      none => first = round_up(least)
    }
  }

  (first, outlets)
}

// The least pressure that has to arrive at a point, if `outlet` is to leave it. None if no water
// has to get there.
fn least_arriving(flow: Flow, at: Size, outlet: Psi, ceiling: Psi?, margin: Size?) -> Psi? {
  own = try need(flow, at)
  relay = flow.layout.points[at].relay else return max(own, outlet)
  fed = max(own, relay.model.min_intake_psi)
  spare = Psi(margin else return fed)

  // A pump that would come too near a hose's rating has to stay at 0, and pass on what it gets.
  setting = Psi(round_up(outlet))
  may_run = not (ceiling is some(highest) and setting + spare > highest)
  match relay.model.capacity_at(flow.gpm[at]) {
    some(most) if may_run => max(fed, min(outlet, setting + spare - most))
    else => max(fed, outlet)
  }
}

// The most pressure that may leave each point, for every hose beyond it to hold once the nozzles
// are shut. That passes on through any pump. None where no hose leaves.
fn ceilings_of(layout: Layout) -> List<Psi?> {
  drops = standing_drops(layout)
  var ceilings: List<Psi?> = List.filled(layout.points.size, none)
  for at, point in reverse layout.points {
    feed = point.feed else continue
    rating = feed.hose.rated_psi
    own = min(rating, lower_of(rating, ceilings[at]) + drops[at])
    ceilings[feed.from] = lower_of(own, ceilings[feed.from])
  }

  ceilings
}

fn lower_of(psi: Psi, limit: Psi?) -> Psi { min(psi, limit else psi) }
