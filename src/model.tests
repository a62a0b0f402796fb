// Compares the replies with a slow model that tries every place and every pair of settings. The
// model sees only a request's and a reply's text, and its pressures are in thousandths of a psi.
import json
import random
import ./answer { answer }
import ./hills { Hill, Kind, Legs, Model, Pick, Reading }
import ./hills { highest_rating, random_hill, random_kit, round_kit }
import ./tables { Tables }

type Place = nowhere | beside(share: Int) | at(point: Int) | along(point: Int, distance: Int)
data Setup { place: Place, first: Int, second: Int }

// Reads a table, and rounds away from the earlier row.
fn look_up(rows: [Reading], gpm: Int) -> Int? {
  if gpm <= rows[0].gpm { return rows[0].psi }
  for at in 1..rows.size {
    (low, high) = (rows[at - 1], rows[at])
    if gpm > high.gpm { continue }
    change = (high.psi - low.psi) * (gpm - low.gpm)
    return low.psi + change.sign() * change.abs().ceil_div(high.gpm - low.gpm)
  }

  none
}

fn Kind.loss(self, gpm: Int, length: Int) -> Int? {
  if gpm == 0 { return 0 }
  per_100_feet = try look_up(@friction, gpm)
  (per_100_feet * length).ceil_div(100)
}

fn Model.reserve(self, gpm: Int, added: Int) -> Int {
  most = look_up(@capacity, gpm) else return -1
  most - added
}

// The water at some spot: its pressure while it flows and once it stands, and the least that any
// pump or hose had to spare on its way there.
data Water { gpm: Int, flowing: Int, standing: Int, margin: Int }

fn Water.run(edit self, kind: Kind, length: Int, rise: Int) {
  loss = kind.loss(@gpm, length) else {
    @margin = -1
    return
  }

  @margin = min(@margin, kind.rating - @standing)
  @flowing -= 434 * rise + loss
  @standing -= 434 * rise
  @margin = min(@margin, kind.rating - @standing)
}

fn Water.boost(edit self, spare: Model, setting: Int) {
  if @flowing < spare.intake { @margin = -1 }
  @margin = min(@margin, spare.reserve(@gpm, max(0, setting * 1000 - @flowing)))
  @flowing = max(@flowing, setting * 1000)
  @standing = max(@standing, setting * 1000)
}

// Follows the water on from a point, and notes the pressure at each open nozzle.
fn Hill.follow(self, setup: Setup, point: Int, take water: Water, edit nozzles: [Int; 6]) -> Int {
  if @open_tip(point) is some(tip) {
    nozzles[point] = water.flowing
    if water.flowing < tip.needs { return -1 }
  }

  if water.margin < 0 or (water.gpm > 0 and water.flowing < 0) { return -1 }
  if setup.place == :at(point) { water.boost(@kit.models[@spare], setup.second) }

  var margin = water.margin
  for index, leg in @legs {
    next = index + 1
    if @start(next) != point { continue }
    kind = @kit.kinds[leg.kind]
    var branch = Water { ..water, gpm: @gpm(next) }
    if setup.place is :along(end, distance) and end == next {
      rise = leg.rise * distance / leg.length
      branch.run(kind, distance, rise)
      branch.boost(@kit.models[@spare], setup.second)
      branch.run(kind, leg.length - distance, leg.rise - rise)
    } else {
      branch.run(kind, leg.length, leg.rise)
    }

    margin = min(margin, @follow(setup, next, branch, edit nozzles))
  }

  margin
}

// The least that any pump or hose has to spare, which is negative if the setup isn't safe, and the
// pressure at each open nozzle.
fn Hill.trial(self, setup: Setup) -> (Int, [Int; 6]) {
  (pump, spare) = (@kit.models[@pump], @kit.models[@spare])
  gpm = @gpm(0)
  psi = setup.first * 1000
  margin = match setup.place {
    :beside(share) => min(pump.reserve(gpm - share, psi), spare.reserve(share, psi))
    else => pump.reserve(gpm, psi)
  }

  var nozzles = [0; 6]
  least = @follow(setup, 0, Water { gpm, flowing: psi, standing: psi, margin }, edit nozzles)
  (least, nozzles)
}

fn Hill.lowest_lone_setting(self) -> Int? {
  for first in 0..=highest_rating {
    if @trial(Setup { place: :nowhere, first, second: 0 }).0 >= 0 { return first }
  }

  none
}

fn Hill.widest_margin_of_two(self) -> Int {
  var places: List<Place> = [:at(0)], widest = -1
  for share in 1..@gpm(0) { places.push(:beside(share)) }
  for index, leg in @legs {
    places.push(:at(index + 1))
    section = @kit.kinds[leg.kind].section
    for distance in 0..leg.length by section { places.push(:along(index + 1, distance)) }
  }

  for place in places {
    for first in 0..=highest_rating {
      for second in 0..=highest_rating {
        widest = max(widest, @trial(Setup { place, first, second }).0)
      }
    }
  }

  widest
}

data Reply { lines: List<Text> }

fn Reply.line(self, start: Str) -> Text {
  @lines.first_where(line => line.starts_with("{start} ")) else panic("a line is missing")
}

fn field(line: Str, key: Str) -> Int {
  for word in line.words() {
    if word.strip_prefix("{key}=")?.to_int() is some(value) { return value }
  }

  panic("a field is missing")
}

fn point_named(word: Str) -> Int {
  if word == "pump" { 0 } else { word.to_int() else panic("no such point") }
}

fn Reply.setup(self) -> Setup {
  first = field(@line("pump"), "set")
  if @lines[0] == "APPROVED 1" { return Setup { place: :nowhere, first, second: 0 } }
  line = @line("place")
  place: Place = match line.words().list() {
    [_, "beside", "pump"] => :beside(field(@line("pump2"), "gpm"))
    [_, "at", point] => :at(point_named(point))
    [_, "between", _, end, _, _] => :along(point_named(end), field(line, "distance"))
    else => panic("no such place")
  }

  Setup { place, first, second: field(@line("pump2"), "set") }
}

// Going only by the reported figures, what enters each point leaves it.
fn Reply.is_balanced(self) -> Bool {
  var net = Map<Text, Int>()
  for line in @lines {
    match line.words().list() {
      ["pump", ..] => net.get_or_insert("pump", 0) += field(line, "gpm")
      ["pump2", ..] if @lines.has("place beside pump") =>
        net.get_or_insert("pump", 0) += field(line, "gpm")
      ["hose", from, to, ..] => {
        net.get_or_insert(from, 0) -= field(line, "gpm")
        net.get_or_insert(to, 0) += field(line, "gpm")
      }
      ["nozzle", point, ..] => net.get_or_insert(point, 0) -= field(line, "gpm")
      else => {}
    }
  }

  net.all((_, gpm) => gpm == 0)
}

// Returns the kind of reply that it got.
fn compare_with_model(hill: Hill) -> Text {
  text =
    answer(json.decode<Tables>(hill.kit.json()), hill.packet()) else panic("a request gets a reply")
  reply = Reply { lines: text.lines().map(line => "{line}") }
  lone_setting = hill.lowest_lone_setting()
  if reply.lines[0] == "REFUSED 1" {
    expect lone_setting is none and hill.widest_margin_of_two() < 0 and reply.lines.size > 1
    return "refused"
  }

  setup = reply.setup()
  (margin, nozzles) = hill.trial(setup)
  expect margin >= 0 and reply.is_balanced()

  var surpluses = List<(Int, Int)>()
  for point in 1..=hill.legs.size {
    tip = hill.open_tip(point) else continue
    surplus = nozzles[point] - tip.needs
    expect reply.lines.has(
      "nozzle {point} gpm={tip.gpm} psi={nozzles[point] / 1000} gate={surplus / 1000}"
    )
    surpluses.push((surplus, point))
  }

  expect reply.lines.has("weakest {surpluses.sorted()[0].1}")
  if setup.place is :nowhere {
    expect lone_setting == setup.first
    return "approved"
  }

  expect reply.lines[0] == "SECOND-PUMP 1" and lone_setting is none
  expect margin / 1000 == hill.widest_margin_of_two() / 1000
  reply.line("place").words().list()[1]
}

test "the reply agrees with the model" (pump: Pick, spare: Pick, legs: Legs, seed: u32) {
  var rng = random.new(seed)
  for kit in [round_kit(), random_kit(edit rng)] {
    _ = compare_with_model(Hill { kit, pump, spare, legs })
  }
}

const every_kind_of_reply: List<Text> = ["approved", "at", "beside", "between", "refused"]

test "it agrees on a thousand hills, which between them get every kind of reply" {
  set_time_limit(120s)
  var rng = random.new(1), kinds = Map<Text, Int>()
  for _ in 0..1000 {
    kinds.increment(compare_with_model(random_hill(edit rng, round_kit())))
  }

  expect kinds.keys().sorted() == every_kind_of_reply
}

test "it agrees on a thousand more, each with uneven tables of its own" {
  set_time_limit(120s)
  var rng = random.new(2), kinds = Map<Text, Int>()
  for _ in 0..1000 {
    kit = random_kit(edit rng)
    kinds.increment(compare_with_model(random_hill(edit rng, kit)))
  }

  expect kinds.keys().sorted() == every_kind_of_reply
}
