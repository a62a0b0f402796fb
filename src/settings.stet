// Chooses the settings for the pumps that a layout has. Of all safe whole settings, it takes those
// with the widest margin, and of those the lowest, working outward from the water.
part proofs/settings

import ./flow { Flow, only_one_flow }
import ./layout { Layout, Stretch }
import ./plan { Plan }
import ./pressure { Pumping, are_pressures, flowing_drops, sent_on, standing_drops }
import ./safety { Safe, feeds_pumps, has_headroom_at, hoses_hold, leaves, need, pumps_cope }
import ./safety { has_headroom_at_water, is_safe, serves_nozzles }
import ./share { is_best_share }
import ./tables { more_flow_gets_less_pressure }
import ./units { Gpm, Psi, Setting, round_up }

// No pump is set higher than in `other`, unless one that's nearer the water is set differently.
pub spec fn is_no_higher(plan: Plan, other: Plan) -> Bool {
  plan.pumping.setting <= other.pumping.setting and every at, psi in plan.flowing {
    if other.flowing.get(at) == psi {
      plan.pumping.relay_setting(at) <= other.pumping.relay_setting(at)
    }
  }
}

// Every open nozzle is served and every running pump is fed, even if the equipment can't take it.
pub spec fn delivers(plan: Plan) -> Bool { serves_nozzles(plan) and feeds_pumps(plan) }

// The plan does that for this flow, and leaves any margin that's given.
spec fn meets(plan: Plan, flow: Flow, margin: Size?) -> Bool {
  plan.flow == flow
    and delivers(plan)
    and if margin is some(psi) { leaves(plan, psi) } else { true }
}

// No settings make this layout safe.
pub spec fn is_unsafe(layout: Layout) -> Bool {
  every other: Plan { other.flow.layout != layout or not is_safe(other) }
}

// None if no safe settings leave a margin of at least `least`.
pub fn best_settings(flow: Flow, share: Gpm, least: Size = 0) -> Safe? {
  claim if result is some(safe) { safe.plan.flow == flow and safe.plan.pumping.share == share }

  // If any settings leave some margin, these leave more, or else the same and are no higher.
  claim every other: Plan, margin: Size {
    if is_best_share(flow, share) and margin >= least and meets(other, flow, margin) {
      result is some(safe)
        and leaves(safe.plan, margin)
        and (leaves(safe.plan, margin + 1) or is_no_higher(safe.plan, other))
    }
  }

  // Any safe plan leaves a margin of 0, so a search for that finds nothing only if there's none.
  claim if result is none and least == 0 and is_best_share(flow, share) { is_unsafe(flow.layout) }

  proof safe_plans_meet_zero(flow)

  // Each round asks for a psi more than the last one found, and no table goes past 10,000.
  var best: Safe? = none, wanted = least
  loop {
    invariant if best is some(safe) {
      safe.plan.flow == flow
        and safe.plan.pumping.share == share
        and wanted > least
        and leaves(safe.plan, wanted - 1)
        and every other: Plan {
          if meets(other, flow, wanted - 1) { is_no_higher(safe.plan, other) }
        }
    } else {
      wanted == least
    }

    plan = lowest_plan(flow, share, wanted)
    prove every other: Plan, margin: Size {
      if margin >= wanted and meets(other, flow, margin) { meets(other, flow, wanted) }
    } by {
      leaves_less(other, margin, wanted)
    }

    proof any_margin_is_safe(plan, wanted)
    safe = Safe.of(plan) else break
    margin = safe.margin()
    if margin < wanted { break }
    wanted = margin + 1
    best = safe
  }

  best
}

// The lowest settings that deliver the water. With a `margin`, each pump also feeds those beyond it
// hard enough for them to leave that margin. Without one, it serves only what it feeds directly.
pub fn lowest_plan(flow: Flow, share: Gpm, margin: Size?) -> Plan {
  claim result.flow == flow and result.pumping.share == share and delivers(result)
  claim every other: Plan {
    if meets(other, flow, margin) { is_no_higher(result, other) }
  }

  claim every other: Plan {
    if is_best_share(flow, share) and meets(other, flow, margin) { meets(result, flow, margin) }
  }

  drops = flowing_drops(flow)
  needs = needs_of(flow, drops, margin)
  var pumping = Pumping { setting: needs.at_water, share }, psi = List<Psi>()
  for at, point in flow.layout.points {
    invariant pumping.setting == needs.at_water and pumping.share == share
    invariant psi.size == at and pumping.relays.size == at
    invariant every each, arriving in psi {
      is_set_for(flow, needs, pumping, each, arriving) and match flow.layout.points[each].feed {
        some(feed) => arriving == sent_on(pumping, feed.from, psi[feed.from]) - drops[each]
        none => arriving.units == needs.at_water * 1000
      }
    }

    psi.push(match point.feed {
      some(feed) => pumping.leaving(feed.from, psi[feed.from]) - drops[at]
      none => Psi(needs.at_water)
    })

    // There's no need to ask whether a pump is here. Where there's none, `needs_of` has seen to it
    // that enough arrives. The claim of `delivers` proves that, since it allows no setting there.
    is_running = flow.gpm[at] > 0 and psi[at] < needs.outlets[at]
    pumping.relays.push(if is_running { round_up(needs.outlets[at]) } else { 0 })
  }

  plan = Plan(flow, pumping)
  prove every at in 0..psi.size { plan.flowing[at] == psi[at] }
  prove follows(plan, drops, needs, margin)
  proof delivers_all(plan, drops, needs, margin)
  prove every other: Plan {
    if meets(other, flow, margin) {
      is_no_higher(plan, other) and (meets(plan, flow, margin) or not is_best_share(flow, share))
    }
  } by {
    is_as_good(plan, drops, needs, margin, other)
  }

  plan
}

// The lowest setting for whichever pumps run at the water, and the least and the most pressure that
// may leave each point.
data Needs { at_water: Setting, outlets: List<Psi>, ceilings: List<Psi?> }

// Works back from the nozzles.
fn needs_of(flow: Flow, drops: [Psi], margin: Size?) -> Needs {
  require drops.size == flow.gpm.size
  claim are_needs(flow, drops, result, margin, 0)
  claim are_ceilings(flow.layout, standing_drops(flow.layout), result.ceilings, 0)

  points = flow.layout.points
  ceilings = ceilings_of(flow.layout, standing_drops(flow.layout))
  var needs = Needs { at_water: 0, outlets: List.filled(points.size, 0), ceilings }
  for at, point in reverse points {
    invariant are_needs(flow, drops, needs, margin, at)

    least = least_arriving(flow, at, needs.outlets[at], needs.ceilings[at], margin) else continue
    match point.feed {
      some(feed) => needs.outlets[feed.from] = max(needs.outlets[feed.from], least + drops[at])
      none => needs.at_water = round_up(least)
    }
  }

  needs
}

// The least pressure that has to arrive at a point, if `outlet` is to leave it. None if no water
// has to get there.
fn least_arriving(flow: Flow, at: Size, outlet: Psi, ceiling: Psi?, margin: Size?) -> Psi? {
  claim (result is none) == (flow.gpm[at] == 0)
  claim if result is some(least) { least.units == arrival(flow, at, outlet, ceiling, margin) }

  own = try need(flow, at)
  unaided = max(own, outlet)  // with no pump there, or one that's stopped
  relay = flow.layout.points[at].relay else return unaided
  fed = max(own, relay.model.min_intake_psi)  // with one that's running

  // A refusal has no margin to keep. Its pumps get just enough to stop or to run, whichever is
  // less, so that the reply shows all that each would have to add.
  some(whole_psi) = margin else return min(unaided, fed)
  headroom = Psi(whole_psi)

  // A pump that would come too near a hose's rating has to stay at 0, and pass on what it gets.
  setting = Psi(round_up(outlet))
  may_run = not (ceiling is some(highest) and setting + headroom > highest)
  match relay.model.capacity_at(flow.gpm[at]) {
    some(most) if may_run => min(unaided, max(fed, setting + headroom - most))
    else => unaided
  }
}

// The most pressure that may leave each point, for every hose beyond it to hold once the nozzles
// are shut. That passes on through any pump. None where no hose leaves.
fn ceilings_of(layout: Layout, drops: [Psi]) -> List<Psi?> {
  require drops.size == layout.points.size
  claim are_ceilings(layout, drops, result, 0)

  var ceilings: List<Psi?> = List.filled(layout.points.size, none)
  for at, point in reverse layout.points {
    invariant are_ceilings(layout, drops, ceilings, at)

    feed = point.feed else continue
    rating = feed.hose.rated_psi
    own = min(rating, lower_of(rating, ceilings[at]) + drops[at])
    ceilings[feed.from] = lower_of(own, ceilings[feed.from])
  }

  ceilings
}

fn lower_of(psi: Psi, limit: Psi?) -> Psi { min(psi, limit else psi) }
