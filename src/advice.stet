// Decides what to tell the supervisor about a layout.
import ./flow { Flow, Overflow }
import ./gauge { round_settings }
import ./layout { Layout }
import ./plan { Plan }
import ./safety { Safe, hoses_hold, leaves, pumps_cope }
import ./second_pump { adds_a_pump, best_proposal, is_past_saving }
import ./settings { best_settings, delivers, is_no_higher, lowest_plan }
import ./share { best_share }
import ./units { Step }

// A refusal holds what the pumps in place would have had to do, to show what's in the way.
pub type Advice = approved(Safe) | second_pump(Safe) | refused(Plan) | overflow(Overflow)

pub fn advise(layout: Layout) -> Advice {
  claim if result is :approved(safe) { safe.plan.flow.layout == layout }
  claim if result is :second_pump(safe) { adds_a_pump(layout, safe.plan.flow.layout) }

  // A refusal shows the least that each pump would have to do, and a hose or a pump can't take it.
  claim if result is :refused(plan) {
    plan.flow.layout == layout
      and delivers(plan)
      and not (hoses_hold(plan, plan.standing) and pumps_cope(plan))
      and every other: Plan {
        if other.flow.layout == layout and delivers(other) { is_no_higher(plan, other) }
      }
  }

  // With fewer than eight pumps placed, nothing is refused that the spare would save.
  claim if result is :refused(_) and layout.placed_count() < 8 { is_past_saving(layout) }

  claim if result is :overflow(problem) { Flow.through(layout) fails found and found == problem }

  // If the pumps in place can do the job at any settings, the layout is approved. No settings leave
  // a wider margin, and none that leave the same are lower.
  claim every other: Safe {
    if other.plan.flow.layout == layout { result is :approved(_) }
  }

  claim every other: Safe, margin: Size {
    if other.plan.flow.layout == layout and leaves(other.plan, margin) {
      result is :approved(safe)
        and leaves(safe.plan, margin)
        and (leaves(safe.plan, margin + 1) or is_no_higher(safe.plan, other.plan))
    }
  }

  flow = Flow.through(layout) catch problem { return :overflow(problem) }
  share = best_share(flow)
  if best_settings(flow, share) is some(safe) { return :approved(safe) }
  if best_proposal(flow, share) is some(safe) { return :second_pump(safe) }
  :refused(lowest_plan(flow, share, none))
}

// The same advice for pumps whose gauges are marked every `gauge` psi. A refusal isn't rounded.
pub fn Advice.for_gauge(take self, gauge: Step?) -> Advice {
  claim if gauge is none or gauge == 1 { result == old self }
  claim if gauge is some(step) {
    match old self {
      :approved(exact) => result is :approved(shown) and shown == round_settings(exact, step)
      :second_pump(exact) => result is :second_pump(shown) and shown == round_settings(exact, step)
      :refused(_) | :overflow(_) => result == old self
    }
  }

  step = gauge else return self
  match self {
    :approved(safe) => :approved(round_settings(safe, step))
    :second_pump(safe) => :second_pump(round_settings(safe, step))
    :refused(_) | :overflow(_) => self
  }
}
