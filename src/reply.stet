// Writes the replies. Each begins with a verdict and the request's id.
// What's asked of equipment is rounded up, and what's available is rounded down.
import ./advice { Advice }
import ./equipment { Unknown }
import ./layout { Layout }
import ./plan { Duty, Plan, setting_at_water }
import ./request { Invalid, PlacedLine, Request, second_pump_name }
import ./safety { Safe }
import ./units { Setting, Step, round_down, round_up }

pub fn invalid(id: Str, problem: Invalid) -> Text { "INVALID {id}\n{problem.reason}\n" }

pub fn unknown(id: Str, names: Unknown) -> Text {
  var text = "UNKNOWN {id}\n"
  for name in names.pumps { text.add("pump {name}\n") }
  for name in names.hoses { text.add("hose {name}\n") }
  for name in names.nozzles { text.add("nozzle {name}\n") }
  text
}

spec fn first_setting(plan: Plan) -> Setting {
  setting_at_water(plan, plan.flow.gpm[0] - plan.pumping.share)
}

pub fn advised(id: Str, asked: Request, advice: Advice) -> Text {
  // The verdict and the first pump's setting are those of the advice.
  claim match advice {
    :approved(safe) =>
      result.starts_with("APPROVED {id}\npump {asked.pump} set={first_setting(safe.plan)} ")
    :second_pump(safe) =>
      result.starts_with("SECOND-PUMP {id}\npump {asked.pump} set={first_setting(safe.plan)} ")
    :refused(_) | :overflow(_) => result.starts_with("REFUSED {id}\n")
  }

  match advice {
    :approved(safe) => "APPROVED {id}\n{instructions(asked, safe)}"
    :second_pump(safe) => "SECOND-PUMP {id}\n{instructions(asked, safe)}"
    :refused(plan) => "REFUSED {id}\n{obstacles(asked, plan)}"
    :overflow(hose) => "REFUSED {id}\nhose-flow {hose.from} {hose.to} gpm={hose.gpm}\n"
  }
}

fn instructions(asked: Request, safe: Safe) -> Text {
  plan = safe.plan
  weakest = plan.weakest_nozzle() else panic("a request has an open nozzle")
  pump_lines(asked, plan)
    + "weakest {plan.flow.layout.points[weakest].name}\n"
    + hose_lines(plan)
    + nozzle_lines(plan)
}

fn pump_lines(asked: Request, plan: Plan) -> Text {
  var text = "pump {asked.pump} {duty_fields(plan.first_duty(), asked.gauge)}\n"
  for pump in asked.placed {
    text.add(
      "placed {pump.name} {pump.model} {duty_fields(placed_duty(plan, pump), asked.gauge)}\n"
    )
  }

  if plan.duty_of(second_pump_name) is some(duty) {
    text.add("pump2 {asked.spare} {duty_fields(duty, asked.gauge)}\n")
    text.add("place {place(asked, plan.flow.layout)}\n")
  }

  text
}

fn placed_duty(plan: Plan, pump: PlacedLine) -> Duty {
  plan.duty_of(pump.name) else panic("a plan has every placed pump")
}

// A setting is only left between a gauge's marks if the next mark isn't safe.
fn duty_fields(duty: Duty, gauge: Step?) -> Text {
  warning = if gauge is some(step) and duty.setting % step != 0 { " do-not-round" } else { "" }
  "set={duty.setting} gpm={duty.gpm} reserve={round_down(duty.safe_reserve())}{warning}"
}

// Where the spare goes, on the request's own stretches.
fn place(asked: Request, layout: Layout) -> Text {
  point = layout.points.first_where(each => each.relay?.name == second_pump_name)
    else return "beside pump"

  // A point with this name splits a stretch.
  if point.name == second_pump_name and point.feed is some(feed) {
    line = asked.hoses[point.number - 1]
    distance = feed.offset + feed.length
    height = asked.height_along(line, distance)
    "between {asked.name_of(line.from)} {line.to} distance={distance} height={height}"
  } else {
    "at {point.name}"
  }
}

fn hose_lines(plan: Plan) -> Text {
  points = plan.flow.layout.points
  var text = ""
  for at, point in points {
    feed = point.feed else continue
    peak = round_up(plan.peak(feed, at))
    text.add("hose {points[feed.from].name} {point.name} gpm={plan.flow.gpm[at]}")
    text.add(" friction={round_up(plan.flow.friction[at])} peak={peak}\n")
  }

  text
}

fn nozzle_lines(plan: Plan) -> Text {
  var text = ""
  for at, point in plan.flow.layout.points {
    surplus = plan.surplus(at) else continue
    text.add("nozzle {point.name} gpm={plan.flow.gpm[at]}")
    text.add(" psi={round_down(plan.flowing[at])} gate={round_down(surplus)}\n")
  }

  text
}

// None if the pump can do its duty.
fn pump_obstacle(model: Str, duty: Duty) -> Text? {
  most = duty.capacity else return "pump-flow {model} gpm={duty.gpm}"
  if duty.reserve() is not none { return none }
  "pump-short {model} gpm={duty.gpm} needs={round_up(duty.added)} gives={round_down(most)}"
}

// Why the pumps in place can't serve the layout.
fn obstacles(asked: Request, plan: Plan) -> Text {
  var text = ""
  if pump_obstacle(asked.pump, plan.first_duty()) is some(line) { text.add("{line}\n") }
  for pump in asked.placed {
    line = pump_obstacle(pump.model, placed_duty(plan, pump)) else continue
    text.add("{line} name={pump.name}\n")
  }

  points = plan.flow.layout.points
  for at, point in points {
    if point.feed is some(feed) and plan.hose_margin(feed, at) < 0 {
      text.add("hose-bursts {points[feed.from].name} {point.name}")
      text.add(" peak={round_up(plan.peak(feed, at))} rated={round_down(feed.hose.rated_psi)}\n")
    }
  }

  text
}
