// Compares the replies with a slow model that tries every place and every pair of settings. The
// model sees only a request's and a reply's text, and its pressures are in thousandths of a psi.
import json
import random
import ./answer { answer }
import ./tables { Tables }

// The equipment is tiny, so that there are few settings to try, and its tables are straight lines.
const tiny_tables = `
  {
    "hoses": {
      "thin": { "rated_psi": 30, "section_feet": 50,
        "friction_per_100_feet": [{ "gpm": 0, "psi": 0 }, { "gpm": 8, "psi": 4 }] },
      "wide": { "rated_psi": 40, "section_feet": 50,
        "friction_per_100_feet": [{ "gpm": 0, "psi": 0 }, { "gpm": 40, "psi": 4 }] }
    },
    "nozzles": { "fine": { "gpm": 1, "psi": 12 }, "coarse": { "gpm": 4, "psi": 6 } },
    "pumps": {
      "small": { "min_intake_psi": 2,
        "capacity": [{ "gpm": 0, "psi": 20 }, { "gpm": 6, "psi": 8 }] },
      "big": { "min_intake_psi": 3,
        "capacity": [{ "gpm": 0, "psi": 34 }, { "gpm": 9, "psi": 16 }] }
    }
  }
  `

const highest_rating = 40

table Kind | rating: Int | loss_per_gpm_foot: Int | max_gpm: Int {
  thin     | 30_000      | 5                      | 8
  wide     | 40_000      | 1                      | 40
}

table Tip | gpm: Int | needs: Int {
  fine    | 1        | 12_000
  coarse  | 4        | 6_000
}

table Model | intake: Int | shutoff: Int | max_gpm: Int {
  small     | 2_000       | 20_000       | 6
  big       | 3_000       | 34_000       | 9
}

type Span = Int where 30 <= it <= 160
type Rise = Int where -25 <= it <= 30

// A stretch starts `back` points before the latest one. Its nozzle is used if nothing follows it.
data Leg { back: u8, kind: Kind, length: Span, rise: Rise, tip: Tip, is_open: Bool }
type Legs = List<Leg> where 1 <= it.size <= 5

// Point 0 is the pump, and leg i ends at point i + 1.
data Hill { pump: Model, spare: Model, legs: Legs }

type Place = nowhere | beside(share: Int) | at(point: Int) | along(point: Int, distance: Int)
data Setup { place: Place, first: Int, second: Int }

fn Hill.start(self, point: Int) -> Int { point - 1 - @legs[point - 1].back % point }

fn Hill.is_end(self, point: Int) -> Bool {
  every next in 1..=@legs.size { @start(next) != point }
}

// The last nozzle is always open, so that one is.
fn Hill.open_tip(self, point: Int) -> Tip? {
  if not @is_end(point) { return none }
  if @legs[point - 1].is_open or point == @legs.size { @legs[point - 1].tip } else { none }
}

fn Hill.height(self, point: Int) -> Int {
  if point == 0 { 0 } else { @height(@start(point)) + @legs[point - 1].rise }
}

fn Hill.gpm(self, point: Int) -> Int {
  var total = @open_tip(point)?.gpm else 0
  for next in 1..=@legs.size {
    if @start(next) == point { total += @gpm(next) }
  }

  total
}

fn name(point: Int) -> Text {
  if point == 0 { "pump" } else { "{point}" }
}

fn Hill.packet(self) -> Text {
  var text = "PLAN 1 {@pump.name} {@spare.name}\n"
  for index, leg in @legs {
    point = index + 1
    text.add("hose {name(@start(point))} {point} {leg.kind.name} {leg.length} {@height(point)}\n")
    state = if @open_tip(point) is none { "shut" } else { "open" }
    if @is_end(point) { text.add("nozzle {point} {leg.tip.name} {state}\n") }
  }

  text
}

fn Model.reserve(self, gpm: Int, added: Int) -> Int {
  if gpm > @max_gpm { -1 } else { @shutoff - 2000 * gpm - added }
}

// The water at some spot: its pressure while it flows and once it stands, and the least that any
// pump or hose had to spare on its way there.
data Water { gpm: Int, flowing: Int, standing: Int, margin: Int }

fn Water.run(edit self, kind: Kind, length: Int, rise: Int) {
  @margin = min(@margin, kind.rating - @standing)
  @flowing -= 434 * rise + kind.loss_per_gpm_foot * @gpm * length
  @standing -= 434 * rise
  @margin = if @gpm > kind.max_gpm { -1 } else { min(@margin, kind.rating - @standing) }
}

fn Water.boost(edit self, spare: Model, setting: Int) {
  if @flowing < spare.intake { @margin = -1 }
  @margin = min(@margin, spare.reserve(@gpm, max(0, setting * 1000 - @flowing)))
  @flowing = max(@flowing, setting * 1000)
  @standing = max(@standing, setting * 1000)
}

// Follows the water on from a point, and notes the pressure at each open nozzle.
fn Hill.follow(self, setup: Setup, point: Int, take water: Water, edit nozzles: [Int; 6]) -> Int {
  if @open_tip(point) is some(tip) {
    nozzles[point] = water.flowing
    if water.flowing < tip.needs { return -1 }
  }

  if water.margin < 0 or (water.gpm > 0 and water.flowing < 0) { return -1 }
  if setup.place == :at(point) { water.boost(@spare, setup.second) }

  var margin = water.margin
  for index, leg in @legs {
    next = index + 1
    if @start(next) != point { continue }
    var branch = Water { ..water, gpm: @gpm(next) }
    if setup.place is :along(end, distance) and end == next {
      rise = leg.rise * distance / leg.length
      branch.run(leg.kind, distance, rise)
      branch.boost(@spare, setup.second)
      branch.run(leg.kind, leg.length - distance, leg.rise - rise)
    } else {
      branch.run(leg.kind, leg.length, leg.rise)
    }

    margin = min(margin, @follow(setup, next, branch, edit nozzles))
  }

  margin
}

// The least that any pump or hose has to spare, which is negative if the setup isn't safe, and the
// pressure at each open nozzle.
fn Hill.trial(self, setup: Setup) -> (Int, [Int; 6]) {
  gpm = @gpm(0)
  psi = setup.first * 1000
  margin = match setup.place {
    :beside(share) => min(@pump.reserve(gpm - share, psi), @spare.reserve(share, psi))
    else => @pump.reserve(gpm, psi)
  }

  var nozzles = [0; 6]
  least = @follow(setup, 0, Water { gpm, flowing: psi, standing: psi, margin }, edit nozzles)
  (least, nozzles)
}

fn Hill.lowest_lone_setting(self) -> Int? {
  for first in 0..=highest_rating {
    if @trial(Setup { place: :nowhere, first, second: 0 }).0 >= 0 { return first }
  }

  none
}

fn Hill.widest_margin_of_two(self) -> Int {
  var places: List<Place> = [:at(0)], widest = -1
  for share in 1..@gpm(0) { places.push(:beside(share)) }
  for index, leg in @legs {
    places.push(:at(index + 1))
    for distance in 0..leg.length by 50 { places.push(:along(index + 1, distance)) }
  }

  for place in places {
    for first in 0..=highest_rating {
      for second in 0..=highest_rating {
        widest = max(widest, @trial(Setup { place, first, second }).0)
      }
    }
  }

  widest
}

data Reply { lines: List<Text> }

fn Reply.line(self, start: Str) -> Text {
  @lines.first_where(line => line.starts_with("{start} ")) else panic("a line is missing")
}

fn field(line: Str, key: Str) -> Int {
  for word in line.words() {
    if word.strip_prefix("{key}=")?.to_int() is some(value) { return value }
  }

  panic("a field is missing")
}

fn point_named(word: Str) -> Int {
  if word == "pump" { 0 } else { word.to_int() else panic("no such point") }
}

fn Reply.setup(self) -> Setup {
  first = field(@line("pump"), "set")
  if @lines[0] == "APPROVED 1" { return Setup { place: :nowhere, first, second: 0 } }
  line = @line("place")
  place: Place = match line.words().list() {
    [_, "beside", "pump"] => :beside(field(@line("pump2"), "gpm"))
    [_, "at", point] => :at(point_named(point))
    [_, "between", _, end, _, _] => :along(point_named(end), field(line, "distance"))
    else => panic("no such place")
  }

  Setup { place, first, second: field(@line("pump2"), "set") }
}

// Going only by the reported figures, what enters each point leaves it.
fn Reply.is_balanced(self) -> Bool {
  var net = Map<Text, Int>()
  for line in @lines {
    match line.words().list() {
      ["pump", ..] => net.get_or_insert("pump", 0) += field(line, "gpm")
      ["pump2", ..] if @lines.has("place beside pump") =>
        net.get_or_insert("pump", 0) += field(line, "gpm")
      ["hose", from, to, ..] => {
        net.get_or_insert(from, 0) -= field(line, "gpm")
        net.get_or_insert(to, 0) += field(line, "gpm")
      }
      ["nozzle", point, ..] => net.get_or_insert(point, 0) -= field(line, "gpm")
      else => {}
    }
  }

  net.all((_, gpm) => gpm == 0)
}

// Returns the kind of reply that it got.
fn compare_with_model(hill: Hill) -> Text {
  text =
    answer(json.decode<Tables>(tiny_tables), hill.packet()) else panic("a request gets a reply")
  reply = Reply { lines: text.lines().map(line => "{line}") }
  lone_setting = hill.lowest_lone_setting()
  if reply.lines[0] == "REFUSED 1" {
    expect lone_setting is none and hill.widest_margin_of_two() < 0 and reply.lines.size > 1
    return "refused"
  }

  setup = reply.setup()
  (margin, nozzles) = hill.trial(setup)
  expect margin >= 0 and reply.is_balanced()

  var surpluses = List<(Int, Int)>()
  for point in 1..=hill.legs.size {
    tip = hill.open_tip(point) else continue
    surplus = nozzles[point] - tip.needs
    expect reply.lines.has(
      "nozzle {point} gpm={tip.gpm} psi={nozzles[point] / 1000} gate={surplus / 1000}"
    )
    surpluses.push((surplus, point))
  }

  expect reply.lines.has("weakest {surpluses.sorted()[0].1}")
  if setup.place is :nowhere {
    expect lone_setting == setup.first
    return "approved"
  }

  expect reply.lines[0] == "SECOND-PUMP 1" and lone_setting is none
  expect margin / 1000 == hill.widest_margin_of_two() / 1000
  reply.line("place").words().list()[1]
}

test "the reply agrees with the model" (hill: Hill) { _ = compare_with_model(hill) }

fn random_hill(edit rng: random.Rng) -> Hill {
  legs = List.filled_by(1 + rng.below(5), _ => Leg {
    back: u8(rng.below(3)),
    kind: Kind.all[rng.below(2)],
    length: 30 + rng.below(131),
    rise: rng.below(56) - 25,
    tip: Tip.all[rng.below(2)],
    is_open: rng.below(4) > 0,
  })

  Hill { pump: Model.all[rng.below(2)], spare: Model.all[rng.below(2)], legs }
}

test "it agrees on a thousand hills, which between them get every kind of reply" {
  set_time_limit(120s)
  var rng = random.new(1), kinds = Map<Text, Int>()
  for _ in 0..1000 { kinds.increment(compare_with_model(random_hill(edit rng))) }
  expect kinds.keys().sorted() == ["approved", "at", "beside", "between", "refused"]
}
