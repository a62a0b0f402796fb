// Writes the replies. Each begins with a verdict and the request's id.
// What's asked of equipment is rounded up, and what's available is rounded down.
import ./advice { Advice }
import ./equipment { Unknown }
import ./flow { Overflow }
import ./plan { Duty, Plan, Safe }
import ./request { Invalid, Request }
import ./units { round_down, round_up }

pub fn invalid(id: Str, problem: Invalid) -> Text { "INVALID {id}\n{problem.reason}\n" }

pub fn unknown(id: Str, names: Unknown) -> Text {
  var text = "UNKNOWN {id}\n"
  for name in names.pumps { text.add("pump {name}\n") }
  for name in names.hoses { text.add("hose {name}\n") }
  for name in names.nozzles { text.add("nozzle {name}\n") }
  text
}

pub fn overflow(id: Str, problem: Overflow) -> Text {
  "REFUSED {id}\nhose-flow {problem.from} {problem.to} gpm={problem.gpm}\n"
}

pub fn advised(id: Str, asked: Request, advice: Advice) -> Text {
  match advice {
    :approved(safe) => "APPROVED {id}\n{instructions(asked, safe)}"
    :refused(plan) => "REFUSED {id}\n{obstacles(asked, plan)}"
  }
}

fn instructions(asked: Request, safe: Safe) -> Text {
  plan = safe.plan
  weakest = plan.weakest_nozzle() else panic("a request has an open nozzle")
  "pump {asked.pump} set={plan.pumping.setting} {duty_fields(plan.first_duty())}\n"
    + "weakest {plan.flow.layout.points[weakest].name}\n"
    + hose_lines(plan)
    + nozzle_lines(plan)
}

fn duty_fields(duty: Duty) -> Text {
  reserve = duty.reserve() else panic("the pumps of a safe plan cope")
  "gpm={duty.gpm} reserve={round_down(reserve)}"
}

fn hose_lines(plan: Plan) -> Text {
  points = plan.flow.layout.points
  var text = ""
  for at, point in points {
    feed = point.feed else continue
    text.add("hose {points[feed.from].name} {point.name} gpm={plan.flow.gpm[at]}")
    text.add(" friction={round_up(plan.flow.friction[at])} peak={round_up(plan.peak(feed, at))}\n")
  }

  text
}

fn nozzle_lines(plan: Plan) -> Text {
  var text = ""
  for at, point in plan.flow.layout.points {
    surplus = plan.surplus(at) else continue
    text.add("nozzle {point.name} gpm={plan.flow.gpm[at]}")
    text.add(" psi={round_down(plan.flowing[at])} gate={round_down(surplus)}\n")
  }

  text
}

// Why the first pump can't serve the layout alone.
fn obstacles(asked: Request, plan: Plan) -> Text {
  duty = plan.first_duty()
  var text = match duty.capacity {
    none => "pump-flow {asked.pump} gpm={duty.gpm}\n"
    some(most) if duty.reserve() is none => "pump-short {asked.pump} gpm={duty.gpm} needs={round_up(duty.added)} gives={round_down(most)}\n"
    some(_) => ""
  }

  points = plan.flow.layout.points
  for at, point in points {
    if point.feed is some(feed) and plan.hose_margin(feed, at) < 0 {
      text.add("hose-bursts {points[feed.from].name} {point.name}")
      text.add(" peak={round_up(plan.peak(feed, at))} rated={round_down(feed.hose.rated_psi)}\n")
    }
  }

  text
}
