// Compares the replies with a slow model that tries every place and every pair of settings. The
// model sees only a request's and a reply's text, and its pressures are in thousandths of a psi.
import json
import random
import ./answer { answer }
import ./hills { FewLegs, Hill, Kind, Leg, Model, Pick, Reading }
import ./hills { highest_rating, name, random_camp_below_ridge, random_hill, random_kit, round_kit }
import ./tables { Tables }

pub type Place = nowhere | beside(share: Int) | at(point: Int) | along(point: Int, distance: Int)
pub data Setup { place: Place, first: Int, second: Int }

// Reads a table, and rounds away from the earlier row.
fn look_up(rows: [Reading], gpm: Int) -> Int? {
  if gpm <= rows[0].gpm { return rows[0].psi }
  for at in 1..rows.size {
    (low, high) = (rows[at - 1], rows[at])
    if gpm > high.gpm { continue }
    change = (high.psi - low.psi) * (gpm - low.gpm)
    return low.psi + change.sign() * change.abs().ceil_div(high.gpm - low.gpm)
  }

  none
}

fn Kind.loss(self, gpm: Int, length: Int) -> Int? {
  if gpm == 0 { return 0 }
  per_100_feet = try look_up(@friction, gpm)
  (per_100_feet * length).ceil_div(100)
}

fn Model.reserve(self, gpm: Int, added: Int) -> Int {
  most = look_up(@capacity, gpm) else return -1
  most - added
}

// The water at some spot: its pressure while it flows and once it stands, and the least that any
// pump or hose had to spare on its way there. `loss` and `peak` are those of the latest hose.
data Water { gpm: Int, flowing: Int, standing: Int, margin: Int, loss: Int = 0, peak: Int = 0 }

// Runs along `length` feet of the leg, on which the water above puts `weight`.
fn Water.run(edit self, kind: Kind, leg: Leg, length: Int, weight: Int) {
  @loss = kind.loss(@gpm, length) else {
    @margin = -1
    return
  }

  // Flowing water is credited with too little of the height, and standing water with too much.
  gain = -434 * leg.rise * length
  @peak = max(weight, @standing + max(gain.ceil_div(leg.length), 0))
  @flowing += gain.floor_div(leg.length) - @loss
  @standing += gain.ceil_div(leg.length)
  @margin = min(@margin, kind.rating - @peak)
}

fn Model.reserve_in_line(self, water: Water, setting: Int) -> Int {
  @reserve(water.gpm, max(0, setting * 1000 - water.flowing))
}

fn Water.boost(edit self, spare: Model, setting: Int) {
  if @flowing < spare.intake { @margin = -1 }
  @margin = min(@margin, spare.reserve_in_line(self, setting))
  @flowing = max(@flowing, setting * 1000)
  @standing = max(@standing, setting * 1000)
}

fn Hill.is_beyond(self, place: Place, point: Int) -> Bool {
  if point == 0 { return false }
  (place is :along(end, _) and end == point)
    or place == :at(@start(point))
    or @is_beyond(place, @start(point))
}

// The weight of the water above the hose that ends at each point, and above the one that ends at a
// second pump partway along a leg.
data Weights { points: List<Int>, intake: Int = 0 }

fn Hill.weights(self, place: Place) -> Weights {
  // Heights are in parts of a foot here, so that the second pump's is whole.
  parts = if place is :along(end, _) { @legs[end - 1].length } else { 1 }
  heights = List.filled_by(@legs.size + 1, point => @height(point) * parts)
  pump_height = match place {
    :along(end, distance) => heights[@start(end)] + @legs[end - 1].rise * distance
    else => 0
  }

  var highest = pump_height, highest_near = pump_height
  for point, height in heights {
    highest = max(highest, height)
    if not @is_beyond(place, point) { highest_near = max(highest_near, height) }
  }

  var weights = Weights { points: [0] }
  for point in 1..=@legs.size {
    var start = heights[@start(point)]
    if place is :along(end, _) and end == point {
      weights.intake = (434 * (highest_near - min(start, pump_height))).ceil_div(parts)
      start = pump_height
    }

    top = if @is_beyond(place, point) { highest } else { highest_near }
    weights.points.push((434 * (top - min(start, heights[point]))).ceil_div(parts))
  }

  weights
}

// The water as it reaches each point, and as it reaches a second pump in the line. A set of gauges
// is for one place of that pump.
data Gauges { points: List<Water>, intake: Water, weights: Weights }

fn Hill.blank_gauges(self, place: Place) -> Gauges {
  dry = Water { gpm: 0, flowing: 0, standing: 0, margin: 0 }
  Gauges { points: List.filled(@legs.size + 1, dry), intake: dry, weights: @weights(place) }
}

// Follows the water on from a point, and returns the least margin that it meets.
fn Hill.follow(self, setup: Setup, point: Int, take water: Water, edit gauges: Gauges) -> Int {
  gauges.points[point] = water
  if @open_tip(point) is some(tip) and water.flowing < tip.needs { return -1 }
  if water.margin < 0 or (water.gpm > 0 and water.flowing < 0) { return -1 }
  if setup.place == :at(point) {
    gauges.intake = water
    water.boost(@kit.models[@spare], setup.second)
  }

  var margin = water.margin
  for index, leg in @legs {
    next = index + 1
    if @start(next) != point { continue }
    kind = @kit.kinds[leg.kind]
    var branch = Water { ..water, gpm: @gpm(next) }
    if setup.place is :along(end, distance) and end == next {
      branch.run(kind, leg, distance, gauges.weights.intake)
      gauges.intake = branch
      branch.boost(@kit.models[@spare], setup.second)
      branch.run(kind, leg, leg.length - distance, gauges.weights.points[next])
    } else {
      branch.run(kind, leg, leg.length, gauges.weights.points[next])
    }

    margin = min(margin, @follow(setup, next, branch, edit gauges))
  }

  margin
}

// The least that any pump or hose has to spare, which is negative if the setup isn't safe. The
// gauges are only complete if it is.
fn Hill.trial(self, setup: Setup, edit gauges: Gauges) -> Int {
  pump = @kit.models[@pump]
  gpm = @gpm(0)
  psi = setup.first * 1000
  margin = match setup.place {
    :beside(share) => min(pump.reserve(gpm - share, psi), @kit.models[@spare].reserve(share, psi))
    else => pump.reserve(gpm, psi)
  }

  @follow(setup, 0, Water { gpm, flowing: psi, standing: psi, margin }, edit gauges)
}

fn Hill.is_safe(self, setup: Setup) -> Bool {
  var gauges = @blank_gauges(setup.place)
  @trial(setup, edit gauges) >= 0
}

fn Hill.lowest_lone_setting(self) -> Int? {
  for first in 0..=highest_rating {
    if @is_safe(Setup { place: :nowhere, first, second: 0 }) { return first }
  }

  none
}

// How far a point is from where its line began, which is 0 unless the line runs on through it.
fn Hill.along_line(self, point: Int) -> Int {
  if point == 0 { return 0 }
  arriving = @legs[point - 1]
  var kinds = List<Int>()
  for index, leg in @legs {
    if @start(index + 1) == point { kinds.push(leg.kind) }
  }

  if kinds == [arriving.kind] { @along_line(@start(point)) + arriving.length } else { 0 }
}

// Every place for a second pump that water flows through, in the order that settles a tie.
fn Hill.places(self) -> List<Place> {
  var places = List<Place>()
  for share in 1..@gpm(0) { places.push(:beside(share)) }
  places.push(:at(0))
  for index, leg in @legs {
    if @gpm(index + 1) == 0 { continue }
    section = @kit.kinds[leg.kind].section
    before = @along_line(@start(index + 1))
    for distance in 0..leg.length {
      if (before + distance) % section == 0 { places.push(:along(index + 1, distance)) }
    }

    if @along_line(index + 1) % section == 0 { places.push(:at(index + 1)) }
  }

  places
}

// The first place with the widest margin, its lowest such settings, and that margin in whole psi.
fn Hill.best_setup(self) -> (Setup, Int)? {
  var best: (Setup, Int)? = none
  for place in @places() {
    var gauges = @blank_gauges(place)
    for first in 0..=highest_rating {
      for second in 0..=highest_rating {
        setup = Setup { place, first, second }
        margin = down(@trial(setup, edit gauges))
        if margin > (best?.1 else -1) { best = (setup, margin) }
      }
    }
  }

  best
}

fn up(psi: Int) -> Int { psi.ceil_div(1000) }

fn down(psi: Int) -> Int { psi.floor_div(1000) }

fn duty(setting: Int, gpm: Int, reserve: Int) -> Text {
  "set={setting} gpm={gpm} reserve={down(reserve)}"
}

// The verdict, and the lines about the pumps.
fn Hill.opening_lines(self, setup: Setup, intake: Water) -> List<Text> {
  spare = @kit.models[@spare]
  gpm = if setup.place is :beside(share) { @gpm(0) - share } else { @gpm(0) }
  reserve = @kit.models[@pump].reserve(gpm, setup.first * 1000)
  first = "pump p{@pump} {duty(setup.first, gpm, reserve)}"
  place = match setup.place {
    :nowhere => return ["APPROVED 1", first]
    :beside(_) => "beside pump"
    :at(point) => "at {name(point)}"
    :along(end, distance) => {
      height = @height(@start(end)) + @legs[end - 1].rise_over(distance)
      "between {name(@start(end))} {end} distance={distance} height={height}"
    }
  }

  second = match setup.place {
    :beside(share) => duty(setup.first, share, spare.reserve(share, setup.first * 1000))
    else => duty(setup.second, intake.gpm, spare.reserve_in_line(intake, setup.second))
  }

  ["SECOND-PUMP 1", first, "pump2 p{@spare} {second}", "place {place}"]
}

fn hose_line(from: Str, to: Str, water: Water) -> Text {
  "hose {from} {to} gpm={water.gpm} friction={up(water.loss)} peak={up(water.peak)}"
}

// The whole reply for a safe setup.
fn Hill.instructions(self, setup: Setup, gauges: Gauges) -> List<Text> {
  var hoses = List<Text>(), nozzles = List<Text>(), surpluses = List<(Int, Int)>()
  for point in 1..=@legs.size {
    water = gauges.points[point]
    if setup.place is :along(end, _) and end == point {
      hoses.push(hose_line(name(@start(point)), "pump2", gauges.intake))
      hoses.push(hose_line("pump2", name(point), water))
    } else {
      hoses.push(hose_line(name(@start(point)), name(point), water))
    }

    tip = @open_tip(point) else continue
    surplus = water.flowing - tip.needs
    nozzles.push("nozzle {point} gpm={tip.gpm} psi={down(water.flowing)} gate={down(surplus)}")
    surpluses.push((surplus, point))
  }

  @opening_lines(setup, gauges.intake) + ["weakest {surpluses.sorted()[0].1}"] + hoses + nozzles
}

// The friction between the pump and a point. None if some flow on the way is past its table.
fn Hill.loss_to(self, point: Int) -> Int? {
  if point == 0 { return 0 }
  leg = @legs[point - 1]
  own = try @kit.kinds[leg.kind].loss(@gpm(point), leg.length)
  own + try @loss_to(@start(point))
}

// The whole reply for a hill that's refused. It's worked out as the hand method does, by adding up
// what each point needs from the pump.
fn Hill.refusal(self) -> List<Text> {
  var needs = 0, lines: List<Text> = ["REFUSED 1"]
  for point in 1..=@legs.size {
    loss = @loss_to(point)
      else return lines + ["hose-flow {name(@start(point))} {point} gpm={@gpm(point)}"]
    if @gpm(point) == 0 { continue }
    needs = max(needs, up((@open_tip(point)?.needs else 0) + loss + 434 * @height(point)))
  }

  match look_up(@kit.models[@pump].capacity, @gpm(0)) {
    none => lines.push("pump-flow p{@pump} gpm={@gpm(0)}")
    some(most) if most < needs * 1000 =>
      lines.push("pump-short p{@pump} gpm={@gpm(0)} needs={needs} gives={down(most)}")
    some(_) => {}
  }

  weights = @weights(:nowhere)
  for index, leg in @legs {
    (start, end) = (@start(index + 1), index + 1)
    peak = max(weights.points[end], needs * 1000 - 434 * min(@height(start), @height(end)))
    rating = @kit.kinds[leg.kind].rating
    if peak > rating {
      lines.push("hose-bursts {name(start)} {end} peak={up(peak)} rated={down(rating)}")
    }
  }

  lines
}

pub data Reply { lines: List<Text> }

pub fn Reply.line(self, start: Str) -> Text {
  @lines.first_where(line => line.starts_with("{start} ")) else panic("a line is missing")
}

pub fn field(line: Str, key: Str) -> Int {
  for word in line.words() {
    if word.strip_prefix("{key}=")?.to_int() is some(value) { return value }
  }

  panic("a field is missing")
}

fn point_named(word: Str) -> Int {
  if word == "pump" { 0 } else { word.to_int() else panic("no such point") }
}

pub fn Reply.setup(self) -> Setup {
  first = field(@line("pump"), "set")
  if @lines[0] == "APPROVED 1" { return Setup { place: :nowhere, first, second: 0 } }
  line = @line("place")
  place: Place = match line.words().list() {
    [_, "beside", "pump"] => :beside(field(@line("pump2"), "gpm"))
    [_, "at", point] => :at(point_named(point))
    [_, "between", _, end, _, _] => :along(point_named(end), field(line, "distance"))
    else => panic("no such place")
  }

  Setup { place, first, second: field(@line("pump2"), "set") }
}

// Going only by the reported figures, what enters each point leaves it.
fn Reply.is_balanced(self) -> Bool {
  var net = Map<Text, Int>()
  for line in @lines {
    match line.words().list() {
      ["pump", ..] => net.get_or_insert("pump", 0) += field(line, "gpm")
      ["pump2", ..] if @lines.has("place beside pump") =>
        net.get_or_insert("pump", 0) += field(line, "gpm")
      ["hose", from, to, ..] => {
        net.get_or_insert(from, 0) -= field(line, "gpm")
        net.get_or_insert(to, 0) += field(line, "gpm")
      }
      ["nozzle", point, ..] => net.get_or_insert(point, 0) -= field(line, "gpm")
      else => {}
    }
  }

  net.all((_, gpm) => gpm == 0)
}

pub fn ask(hill: Hill) -> Reply {
  tables = json.decode<Tables>(hill.kit.json())
  text = answer(tables, hill.packet()) else panic("a request gets a reply")
  Reply { lines: text.lines().map(line => "{line}") }
}

// What the nozzles beyond a second pump need at its outlet. If it's only there for its valve, more
// than that may reach it.
fn Hill.outlet_need(self, setup: Setup, gauges: Gauges) -> Int {
  outlet = max(gauges.intake.flowing, setup.second * 1000)
  var need = 0
  for point, water in gauges.points {
    if water.gpm > 0 and @is_beyond(setup.place, point) {
      need = max(need, outlet - water.flowing + (@open_tip(point)?.needs else 0))
    }
  }

  need
}

// Checks every figure in a reply. Returns its setup and its margin in whole psi, unless it refuses.
fn check_figures(hill: Hill, reply: Reply) -> (Setup, Int)? {
  // Something has to be in the way of one pump, unless the reply approves.
  refusal = hill.refusal()
  expect (refusal.size == 1) == (reply.lines[0] == "APPROVED 1")
  if reply.lines[0] == "REFUSED 1" {
    expect reply.lines == refusal
    return none
  }

  setup = reply.setup()
  var gauges = hill.blank_gauges(setup.place)
  margin = hill.trial(setup, edit gauges)
  expect margin >= 0 and reply.is_balanced()
  expect reply.lines == hill.instructions(setup, gauges)

  // The pump that feeds the nozzles is set no higher than they need.
  match setup.place {
    :nowhere | :beside(_) =>
      expect setup.first == 0 or not hill.is_safe(Setup { ..setup, first: setup.first - 1 })
    :at(_) | :along(_, _) => {
      need = hill.outlet_need(setup, gauges)
      expect setup.second == if gauges.intake.flowing >= need { 0 } else { up(need) }
    }
  }

  (setup, down(margin))
}

// Checks the figures, and that no other setup would be better. Returns the kind of reply: its
// second pump's place, or its last obstacle.
fn compare_with_model(hill: Hill) -> Text {
  reply = ask(hill)
  lone_setting = hill.lowest_lone_setting()
  (setup, margin) = check_figures(hill, reply) else {
    expect lone_setting is none and hill.best_setup() is none
    return reply.lines[reply.lines.size - 1].cut(' ').0
  }

  if setup.place is :nowhere {
    expect lone_setting == setup.first
    return "approved"
  }

  (best, widest) = hill.best_setup() else panic("the reply's place is among the model's")
  expect lone_setting is none and margin == widest and setup.first == best.first

  // Several ways of sharing the flow may be as good as each other.
  expect setup == best or (setup.place is :beside(_) and best.place is :beside(_))
  reply.line("place").words().list()[1]
}

test "the reply agrees with the model" (pump: Pick, spare: Pick, legs: FewLegs, seed: u32) {
  var rng = random.new(seed)
  for kit in [round_kit(), random_kit(edit rng)] {
    _ = compare_with_model(Hill { kit, pump, spare, legs: legs.map(leg => leg.leg()) })
  }
}

const every_kind_of_reply: List<Text> = [
  "approved", "at", "beside", "between", "hose-bursts", "hose-flow", "pump-flow", "pump-short",
]

test "it agrees on a thousand hills, which between them get every kind of reply" {
  set_time_limit(120s)
  var rng = random.new(1), kinds = Map<Text, Int>()
  for _ in 0..1000 {
    kinds.increment(compare_with_model(random_hill(edit rng, round_kit())))
  }

  expect kinds.keys().sorted() == every_kind_of_reply
}

test "it agrees on a thousand more, each with uneven tables of its own" {
  set_time_limit(120s)
  var rng = random.new(2), kinds = Map<Text, Int>()
  for _ in 0..1000 {
    kit = random_kit(edit rng)
    kinds.increment(compare_with_model(random_hill(edit rng, kit)))
  }

  expect kinds.keys().sorted() == every_kind_of_reply
}

test "it agrees on hills where a second pump's valve may be all that's needed" {
  set_time_limit(120s)
  var rng = random.new(6), valves = 0
  for index in 0..1000 {
    kit = if index % 2 == 0 { round_kit() } else { random_kit(edit rng) }
    hill = random_camp_below_ridge(edit rng, kit)
    is_proposed = compare_with_model(hill) is "at" | "between"

    // One pump would do, but for the ridge.
    var level = copy hill
    level.legs[2].rise = 0
    if is_proposed and level.lowest_lone_setting() is not none { valves += 1 }
  }

  expect valves >= 100
}

test "it agrees on lines that run on through points, of which many are couplings" {
  set_time_limit(120s)
  var rng = random.new(8), at_couplings = 0
  for _ in 0..500 {
    var hill = random_hill(edit rng, round_kit()).in_half_sections()
    for edit leg in hill.legs { leg.back = 0 }

    // The kinds differ only in name, which still starts the count again.
    hill.kit.kinds[0] = hill.kit.kinds[1]
    if compare_with_model(hill) == "at" and ask(hill).setup().place is :at(point) {
      if hill.along_line(point) > 0 { at_couplings += 1 }
    }
  }

  expect at_couplings >= 5
}

test "it agrees where rounding a second pump's setting up would cost it a psi of reserve" {
  legs: List<Leg> = [
    Leg { back: 0, kind: 0, length: 84, rise: -13, tip: 0, is_open: true },
    Leg { back: 1, kind: 1, length: 99, rise: 16, tip: 0, is_open: true },
    Leg { back: 0, kind: 1, length: 115, rise: 56, tip: 1, is_open: false },
    Leg { back: 1, kind: 1, length: 159, rise: -5, tip: 1, is_open: true },
  ]
  expect compare_with_model(Hill { kit: round_kit(), pump: 1, spare: 0, legs }) == "between"
}

// Such hills have too many setups to try, so this doesn't show that the place is the best.
fn check_large_hills(count: Int, max_legs: Int, feet: Int, psi: Int, gpm: Int) {
  var rng = random.new(3), verdicts = Map<Text, Int>()
  for _ in 0..count {
    kit = random_kit(edit rng).scaled(feet, psi, gpm)
    hill = random_hill(edit rng, kit, max_legs, feet)
    reply = ask(hill)
    _ = check_figures(hill, reply)
    verdicts.increment(reply.lines[0])
  }

  expect verdicts.keys().sorted() == ["APPROVED 1", "REFUSED 1", "SECOND-PUMP 1"]
}

test "the figures are right on hills of a real size" {
  set_time_limit(120s)
  check_large_hills(300, max_legs: 25, feet: 7, psi: 9, gpm: 7)
}

test "the figures are right on hills with very many branches" {
  set_time_limit(120s)
  check_large_hills(40, max_legs: 150, feet: 3, psi: 9, gpm: 61)
}

test "the figures are right with huge lengths, heights and pressures" {
  set_time_limit(120s)
  check_large_hills(100, max_legs: 5, feet: 125, psi: 131, gpm: 2)
}
