// Fills the hoses that a reply lists, shuts every nozzle, stops any of the pumps, and lets the
// water find its level. It isn't told which point bears on which hose, and it rounds nothing.
import ./asking { Reply, ask, field }
import ./draws { Draw, real_size, small }
import ./hills { Hill, name }

// `low` and `high` are its ends' heights, as the psi that so many feet of water weigh.
data FullHose { from: Text, to: Text, low: F64, high: F64, rating: F64, shown_peak: F64 }

// `level` is how high it could lift the water, in the same measure.
data RunningPump { point: Text, level: F64 }

fn weight_of(feet: Int) -> F64 { 0.434 * F64(feet) }

// The height of each point that the reply names.
fn heights(hill: Hill) -> Map<Text, F64> {
  var by_name = Map<Text, F64>()
  for point in 0..=hill.legs.size { by_name[name(point)] = weight_of(hill.height(point)) }
  for extra in hill.extras {
    :along(end, distance) = extra.place else continue
    leg = hill.legs[end - 1]
    by_name[extra.name] = weight_of(hill.height(hill.start(end)))
      + weight_of(leg.rise) * F64(distance) / F64(leg.length)
  }

  by_name
}

fn full_hoses(hill: Hill, reply: Reply) -> List<FullHose> {
  height = heights(hill)
  var hoses = List<FullHose>()
  for index, leg in hill.legs {
    (start, end) = (name(hill.start(index + 1)), name(index + 1))
    var stops: List<Text> = [start]
    for (_, extra) in hill.extras_along(index + 1) { stops.push(extra.name) }
    stops.push(end)
    for at in 1..stops.size {
      (from, to) = (stops[at - 1], stops[at])
      hoses.push(FullHose {
        from,
        to,
        low: min(height[from], height[to]),
        high: max(height[from], height[to]),
        rating: F64(hill.kit.kinds[leg.kind].rating) / 1000.0,
        shown_peak: F64(field(reply.line("hose {from} {to}"), "peak")),
      })
    }
  }

  hoses
}

// Water passes between any hoses that meet, but never back through a valve.
fn can_pass(one: FullHose, other: FullHose, valves: [Text]) -> Bool {
  one.to == other.from
    or one.from == other.from
    or (one.from == other.to and not valves.has(one.from))
}

// The pressure at the bottom of each hose, once nothing moves.
fn settle(hoses: [FullHose], pumps: [RunningPump], valves: [Text]) -> List<F64> {
  var levels = hoses.map(hose => hose.high)
  for at, hose in hoses {
    for pump in pumps {
      if pump.point == hose.from { levels[at] = max(levels[at], pump.level) }
    }
  }

  var is_settled = false
  while not is_settled {
    is_settled = true
    for from, one in hoses {
      for to, other in hoses {
        if levels[from] > levels[to] and can_pass(one, other, valves) {
          levels[to] = levels[from]
          is_settled = false
        }
      }
    }
  }

  List.filled_by(hoses.size, at => levels[at] - hoses[at].low)
}

// Returns true if some hose bears more with every pump stopped than the first pump is set to.
fn check_still_water(asked: Hill) -> Bool {
  reply = ask(asked)
  if reply.lines[0] == "REFUSED 1" { return false }
  hill = reply.carried_out(asked)
  first = F64(reply.setting_at_water(hill))
  var pumps: List<RunningPump> = [RunningPump { point: "pump", level: first }]
  var valves = List<Text>()
  for extra in hill.extras {
    point = match extra.place {
      :beside => continue
      :at(number) => name(number)
      :along(_, _) => extra.name
    }

    valves.push(point)
    setting = F64(field(reply.line_of(extra), "set"))
    pumps.push(RunningPump { point, level: heights(hill)[point] + setting })
  }

  // Every choice of pumps that keep running, beginning with none.
  var choices: List<List<RunningPump>> = [[]]
  for pump in pumps { choices += choices.map(running => running + [pump]) }

  hoses = full_hoses(hill, reply)
  outcomes = choices.map(running => settle(hoses, running, valves))
  for at, hose in hoses {
    var peak = 0.0
    for outcome in outcomes { peak = max(peak, outcome[at]) }

    // 1e-9 is for the floats' own error. The server may round up by 0.001, by as much again for
    // each pump in the line, and then to a whole psi.
    expect peak <= hose.rating + 1e-9
    expect peak - 1e-9 <= hose.shown_peak < peak + 1.001 + 0.001 * F64(valves.size)
  }

  outcomes[0].any(psi => psi > first)
}

// It's the water in a high shut branch that can outweigh a pump.
const with_one_pump = Draw { seed: 5, count: 2500, shapes: [:as_drawn, :high_branches] }

const with_placed_pumps = Draw {
  seed: 10,
  count: 1250,
  shapes: [:uphill, :high_branches],
  max_placed: 5,
}

const with_gauges = Draw {
  seed: 18,
  count: 2500,
  shapes: [:high_branches],
  max_placed: 5,
  has_plain_third: true,
  max_step: 50,
}

test "whichever pumps stop, every hose holds, and the most that it bears is its peak" {
  set_time_limit(120s)
  (draw, scale) = each(
    (with_one_pump, small),
    (with_one_pump, real_size),
    (with_placed_pumps, small),
    (with_placed_pumps, real_size),
    (with_gauges, real_size),
  )
  weighed_down = Draw { ..draw, scale, max_legs: 7 }.hills().count(hill => check_still_water(hill))
  expect weighed_down >= 100
}
