// Does as each reply says, on the hill as it was described, and rounds nothing on the way. The
// model rounds as the server does, so it can't tell whether a rounding is on the safe side.
import random
import ./hills { Hill, Kind, Model, Reading, name, random_hill, random_kit, round_kit }
import ./model { Reply, Setup, ask, field }

fn psi(thousandths: Int) -> F64 { F64(thousandths) / 1000.0 }

// It allows only for the floats' own error. One foot of height is 0.434.
fn is_at_most(low: F64, high: F64) -> Bool { low <= high + 1e-9 }

fn on_line(rows: [Reading], gpm: Int) -> F64 {
  at = rows.find_where(row => row.gpm >= gpm) else panic("a plan's flows are within the tables")
  if at == 0 { return psi(rows[0].psi) }
  (low, high) = (rows[at - 1], rows[at])
  psi(low.psi) + psi(high.psi - low.psi) * F64(gpm - low.gpm) / F64(high.gpm - low.gpm)
}

// The water at some spot, with its pressure while it flows and once it stands.
data Spot { gpm: Int, flowing: F64, standing: F64 }

// `line` is the reply's line about this hose, and `grade` is its rise for each foot.
fn Spot.run(edit self, kind: Kind, length: Int, grade: F64, line: Str) {
  lift = 0.434 * grade * F64(length)
  peak = max(@standing, @standing - lift)
  expect is_at_most(peak, psi(kind.rating)) and is_at_most(peak, F64(field(line, "peak")))

  @standing -= lift
  if @gpm == 0 { return }
  @flowing -= lift + on_line(kind.friction, @gpm) * F64(length) / 100.0
  expect is_at_most(0.0, @flowing)
}

// `line` is the reply's line about this pump.
fn check_duty(pump: Model, added: F64, line: Str) {
  reserve = field(line, "reserve")
  expect reserve >= 0
  expect is_at_most(added + F64(reserve), on_line(pump.capacity, field(line, "gpm")))
}

fn Spot.boost(edit self, spare: Model, line: Str) {
  setting = F64(field(line, "set"))
  expect is_at_most(psi(spare.intake), @flowing) and field(line, "gpm") == @gpm
  check_duty(spare, max(0.0, setting - @flowing), line)
  @flowing = max(@flowing, setting)
  @standing = max(@standing, setting)
}

// Follows the water on from a point.
fn follow(hill: Hill, reply: Reply, setup: Setup, point: Int, take spot: Spot) {
  if hill.open_tip(point) is some(tip) {
    expect is_at_most(psi(tip.needs), spot.flowing)
    expect is_at_most(F64(field(reply.line("nozzle {point}"), "psi")), spot.flowing)
  }

  spare = hill.kit.models[hill.spare]
  if setup.place == :at(point) { spot.boost(spare, reply.line("pump2")) }
  for index, leg in hill.legs {
    next = index + 1
    if hill.start(next) != point { continue }
    kind = hill.kit.kinds[leg.kind]
    grade = F64(leg.rise) / F64(leg.length)
    var branch = Spot { ..spot, gpm: hill.gpm(next) }
    if setup.place is :along(end, distance) and end == next {
      branch.run(kind, distance, grade, reply.line("hose {name(point)} pump2"))
      branch.boost(spare, reply.line("pump2"))
      branch.run(kind, leg.length - distance, grade, reply.line("hose pump2 {next}"))
    } else {
      branch.run(kind, leg.length, grade, reply.line("hose {name(point)} {next}"))
    }

    follow(hill, reply, setup, next, branch)
  }
}

// Returns true if the reply puts a second pump between two whole feet of height.
fn check_on_the_hill(hill: Hill) -> Bool {
  reply = ask(hill)
  if reply.lines[0] == "REFUSED 1" { return false }
  setup = reply.setup()
  setting = F64(setup.first)
  check_duty(hill.kit.models[hill.pump], setting, reply.line("pump"))
  if setup.place is :beside(_) {
    check_duty(hill.kit.models[hill.spare], setting, reply.line("pump2"))
  }

  follow(hill, reply, setup, 0, Spot { gpm: hill.gpm(0), flowing: setting, standing: setting })
  setup.place is :along(end, distance)
    and hill.legs[end - 1].rise * distance % hill.legs[end - 1].length != 0
}

test "with nothing rounded, a plan is still safe, and no figure in it promises too much" {
  set_time_limit(120s)
  (feet, pressure) = each((1, 1), (7, 9))
  var rng = random.new(4), between_feet = 0
  for index in 0..5000 {
    kit = if index % 2 == 0 { round_kit() } else { random_kit(edit rng) }
    hill = random_hill(edit rng, kit.scaled(feet, pressure, gpm: 1), scale: feet)
    if check_on_the_hill(hill) { between_feet += 1 }
  }

  expect between_feet >= 100
}
