// Decides what to tell the supervisor about a layout.
import ./flow { Flow }
import ./one_pump { lowest_is_safest }
import ./plan { Plan, Safe }
import ./second_pump { adds_a_pump }

// A refusal holds what one pump would have had to do, to show what's in the way.
pub type Advice = approved(Safe) | second_pump(Safe) | refused(Plan)

// The plan serves this flow with one pump.
spec fn is_alone(safe: Safe, flow: Flow) -> Bool {
  safe.plan.flow == flow and safe.plan.pumping.second is none
}

pub fn advise(flow: Flow) -> Advice {
  claim if result is :approved(safe) { is_alone(safe, flow) }
  claim if result is :second_pump(safe) { adds_a_pump(flow.layout, safe.plan) }

  // If one pump can do the job at any setting, the layout is approved, at the lowest such setting.
  claim every other: Safe {
    if is_alone(other, flow) {
      result is :approved(safe) and safe.plan.pumping.setting <= other.plan.pumping.setting
    }
  }

  alone = one_pump.lowest_plan(flow)
  prove every other: Safe {
    if is_alone(other, flow) {
      alone.pumping.setting <= other.plan.pumping.setting
        and plan.hoses_hold(alone, alone.standing)
        and plan.pumps_cope(alone)
    }
  } by {
    lowest_is_safest(alone, other)
  }

  if Safe.of(alone) is some(safe) { return :approved(safe) }
  if second_pump.best_plan(flow) is some(safe) { return :second_pump(safe) }
  :refused(alone)
}
