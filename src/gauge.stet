// Rounds a plan's settings up to the marks on the pumps' gauges.
part proofs/gauge

import ./plan { Plan }
import ./pressure { Pumping }
import ./safety { Safe, is_safe }
import ./units { Step }

// The least multiple of `step` that isn't below the setting.
pub spec fn next_mark(setting: Int, step: Step) -> Int {
  claim result % step == 0 and setting <= result < setting + step
  claim (result == setting) == (setting % step == 0)

  setting + (-setting).floor_mod(step)
}

// `shown` is the same plan as `exact`, except that any of its settings may be at the next mark.
pub spec fn is_rounding_of(exact: Plan, shown: Plan, step: Step) -> Bool {
  (before, after) = (exact.pumping, shown.pumping)
  shown.flow == exact.flow
    and after.share == before.share
    and (after.setting == before.setting or after.setting == next_mark(before.setting, step))
    and after.relays.size == before.relays.size
    and every at, setting in before.relays {
      after.relays[at] == setting or after.relays[at] == next_mark(setting, step)
    }
}

// The pumps at the water, and each at a point before `end`, are set at least as high as in `other`.
spec fn is_as_high(pumping: Pumping, other: Pumping, end: Int) -> Bool {
  pumping.setting >= other.setting
    and every at in 0..end { pumping.relay_setting(at) >= other.relay_setting(at) }
}

// A pump keeps its exact setting if its next mark would be too much for it or for a hose. This
// works outward from the water, since a pump that's turned up leaves the next with less to add.
pub fn round_settings(exact: Safe, step: Step) -> Safe {
  spec count = exact.plan.pumping.relays.size
  claim is_rounding_of(exact.plan, result.plan, step)

  // No setting is lowered, and a mark at every psi changes nothing.
  claim is_as_high(result.plan.pumping, exact.plan.pumping, count)
  claim if step == 1 { result == exact }

  // If there's any safe way to round a pump's setting, it's rounded.
  claim every other: Safe {
    if is_rounding_of(exact.plan, other.plan, step) {
      is_as_high(result.plan.pumping, other.plan.pumping, count)
    }
  }

  var shown = copy exact
  at_water = exact.plan.pumping.setting
  if at_water % step != 0 {
    keep_if_safe(edit shown, Pumping { ..exact.plan.pumping, setting: at_water.round_up(step) })
  }

  for at, setting in exact.plan.pumping.relays {
    invariant is_rounding_of(exact.plan, shown.plan, step) and (step > 1 or shown == exact)
    invariant every other: Safe {
      if is_rounding_of(exact.plan, other.plan, step) {
        is_as_high(shown.plan.pumping, other.plan.pumping, at)
      }
    }

    if setting % step == 0 { continue }
    var pumping = copy shown.plan.pumping
    pumping.relays[at] = setting.round_up(step)
    keep_if_safe(edit shown, pumping)
  }

  shown
}

fn keep_if_safe(edit shown: Safe, take pumping: Pumping) {
  claim shown.plan.flow == (old shown).plan.flow
  claim shown == old shown or shown.plan.pumping == old pumping
  claim every other: Safe {
    if other.plan.flow == shown.plan.flow
        and is_raised_toward((old shown).plan.pumping, old pumping, other.plan.pumping) {
      shown.plan.pumping == old pumping
    }
  }

  plan = Plan(copy shown.plan.flow, pumping)
  prove every other: Safe {
    if other.plan.flow == plan.flow
        and is_raised_toward(shown.plan.pumping, plan.pumping, other.plan.pumping) {
      is_safe(plan)
    }
  } by {
    raising_is_safe(shown, plan, other)
  }

  shown = Safe.of(plan) else return
}
