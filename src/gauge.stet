// Rounds a plan's settings up to the marks on the pumps' gauges.
import ./plan { Plan, Safe }
import ./pressure { Pumping }
import ./units { Step }

// A pump keeps its exact setting if its next mark would be too much for it or for a hose. This
// works outward from the water, since a pump that's turned up leaves the next with less to add.
pub fn round_settings(exact: Safe, step: Step) -> Safe {
  var shown = copy exact
  first = exact.plan.pumping.setting
  if first % step != 0 {
    keep_if_safe(edit shown, Pumping { ..exact.plan.pumping, setting: first.round_up(step) })
  }

  for at, setting in exact.plan.pumping.relays {
    if setting % step == 0 { continue }
    var pumping = copy shown.plan.pumping
    pumping.relays[at] = setting.round_up(step)
    keep_if_safe(edit shown, pumping)
  }

  shown
}

fn keep_if_safe(edit shown: Safe, take pumping: Pumping) {
  shown = Safe.of(Plan(copy shown.plan.flow, pumping)) else return
}
