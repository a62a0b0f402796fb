// Does as each reply says, on the hill as it was described, and rounds nothing on the way. The
// model rounds as the server does, so it can't tell whether a rounding is on the safe side.
import ./asking { Reply, ask, field }
import ./draws { Draw, climbs, real_and_high, real_size, small }
import ./hills { Hill, Kind, Model, Reading, name }

fn psi(thousandths: Int) -> F64 { F64(thousandths) / 1000.0 }

// It allows only for the floats' own error. One foot of height is 0.434.
fn is_at_most(low: F64, high: F64) -> Bool { low <= high + 1e-9 }

fn on_line(rows: [Reading], gpm: Int) -> F64 {
  at = rows.find_where(row => row.gpm >= gpm) else panic("a plan's flows are within the tables")
  if at == 0 { return psi(rows[0].psi) }
  (low, high) = (rows[at - 1], rows[at])
  psi(low.psi) + psi(high.psi - low.psi) * F64(gpm - low.gpm) / F64(high.gpm - low.gpm)
}

// The water at some spot, with its pressure while it flows and once it stands.
data Spot { gpm: Int, flowing: F64, standing: F64 }

// `line` is the reply's line about this hose, and `grade` is its rise for each foot.
fn Spot.run(edit self, kind: Kind, length: Int, grade: F64, line: Str) {
  lift = 0.434 * grade * F64(length)
  peak = max(@standing, @standing - lift)
  expect is_at_most(peak, psi(kind.rating)) and is_at_most(peak, F64(field(line, "peak")))

  @standing -= lift
  if @gpm == 0 { return }
  @flowing -= lift + on_line(kind.friction, @gpm) * F64(length) / 100.0
  expect is_at_most(0.0, @flowing)
}

// `line` is the reply's line about this pump.
fn check_duty(pump: Model, added: F64, line: Str) {
  reserve = field(line, "reserve")
  expect reserve >= 0
  expect is_at_most(added + F64(reserve), on_line(pump.capacity, field(line, "gpm")))
}

// A pump at the water gives the whole setting, unless it has no flow.
fn check_at_water(pump: Model, setting: F64, line: Str) {
  added = if field(line, "gpm") == 0 { 0.0 } else { setting }
  expect F64(field(line, "set")) == added
  check_duty(pump, added, line)
}

fn Spot.boost(edit self, pump: Model, line: Str) {
  setting = F64(field(line, "set"))
  expect field(line, "gpm") == @gpm
  if @gpm == 0 {
    expect setting == 0.0
    return check_duty(pump, 0.0, line)
  }

  expect setting == 0.0 or is_at_most(psi(pump.intake), @flowing)
  check_duty(pump, max(0.0, setting - @flowing), line)
  @flowing = max(@flowing, setting)
  @standing = max(@standing, setting)
}

// Follows the water on from a point.
fn follow(hill: Hill, reply: Reply, point: Int, take spot: Spot) {
  if hill.open_tip(point) is some(tip) {
    expect is_at_most(psi(tip.needs), spot.flowing)
    expect is_at_most(F64(field(reply.line("nozzle {point}"), "psi")), spot.flowing)
  }

  if hill.extra_at(:at(point)) is some(extra) {
    spot.boost(hill.kit.models[extra.model], reply.line_of(extra))
  }

  for index, leg in hill.legs {
    next = index + 1
    if hill.start(next) != point { continue }
    kind = hill.kit.kinds[leg.kind]
    grade = F64(leg.rise) / F64(leg.length)
    var branch = Spot { ..spot, gpm: hill.gpm(next) }
    var from = name(point), covered = 0
    for (distance, extra) in hill.extras_along(next) {
      branch.run(kind, distance - covered, grade, reply.line("hose {from} {extra.name}"))
      branch.boost(hill.kit.models[extra.model], reply.line_of(extra))
      from = extra.name
      covered = distance
    }

    branch.run(kind, leg.length - covered, grade, reply.line("hose {from} {next}"))
    follow(hill, reply, next, branch)
  }
}

// Returns true if the reply puts a second pump between two whole feet of height.
fn check_on_the_hill(asked: Hill) -> Bool {
  reply = ask(asked)
  if reply.lines[0] == "REFUSED 1" { return false }
  hill = reply.carried_out(asked)
  setting = F64(reply.setting_at_water(hill))
  check_at_water(hill.kit.models[hill.pump], setting, reply.line("pump"))
  if hill.extra_at(:beside) is some(twin) {
    check_at_water(hill.kit.models[twin.model], setting, reply.line_of(twin))
  }

  follow(hill, reply, 0, Spot { gpm: hill.gpm(0), flowing: setting, standing: setting })
  reply.place() is some(:along(end, distance))
    and hill.legs[end - 1].rise * distance % hill.legs[end - 1].length != 0
}

const with_one_pump = Draw { seed: 4, count: 5000 }

const with_placed_pumps = Draw {
  seed: 11,
  count: 3500,
  shapes: [:as_drawn, :uphill],
  max_placed: 8,
}

const with_gauges = Draw { ..climbs(seed: 17, count: 5000), max_step: 50 }

test "with nothing rounded, a plan is still safe, and no figure in it promises too much" {
  set_time_limit(120s)
  (draw, scale) = each(
    (with_one_pump, small),
    (with_one_pump, real_size),
    (with_placed_pumps, small),
    (with_placed_pumps, real_and_high),
    (with_gauges, real_size),
  )
  between_feet = Draw { ..draw, scale }.hills().count(hill => check_on_the_hill(hill))
  expect between_feet >= 100
}
