// Decides what to tell the supervisor about a layout.
import ./flow { Flow, Overflow }
import ./layout { Layout }
import ./one_pump { is_lowest, lowest_is_safest }
import ./plan { Plan, Safe, hoses_hold, pumps_cope }
import ./second_pump { adds_a_pump }

// A refusal holds what one pump would have had to do, to show what's in the way.
pub type Advice = approved(Safe) | second_pump(Safe) | refused(Plan) | overflow(Overflow)

// The plan serves this layout with one pump.
pub spec fn is_alone(plan: Plan, layout: Layout) -> Bool {
  plan.flow.layout == layout and plan.pumping.relays.is_empty()
}

pub fn advise(layout: Layout) -> Advice {
  claim if result is :approved(safe) { is_alone(safe.plan, layout) }
  claim if result is :second_pump(safe) { adds_a_pump(layout, safe.plan.flow.layout) }

  // A refusal shows the least that one pump would have to do, and a hose or the pump can't take it.
  claim if result is :refused(plan) {
    is_alone(plan, layout)
      and is_lowest(plan)
      and not (hoses_hold(plan, plan.standing) and pumps_cope(plan))
  }

  claim if result is :overflow(problem) { Flow.through(layout) fails found and found == problem }

  // If one pump can do the job at any setting, the layout is approved, at the lowest such setting.
  claim every other: Safe {
    if is_alone(other.plan, layout) {
      result is :approved(safe) and safe.plan.pumping.setting <= other.plan.pumping.setting
    }
  }

  flow = Flow.through(layout) catch problem { return :overflow(problem) }
  alone = one_pump.lowest_plan(flow)
  prove every other: Safe {
    if is_alone(other.plan, layout) {
      alone.pumping.setting <= other.plan.pumping.setting
        and hoses_hold(alone, alone.standing)
        and pumps_cope(alone)
    }
  } by {
    lowest_is_safest(alone, other)
  }

  if Safe.of(alone) is some(safe) { return :approved(safe) }
  if second_pump.best_plan(flow) is some(safe) { return :second_pump(safe) }
  :refused(alone)
}
