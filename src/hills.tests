// Made-up equipment and hose lays, for the model. Pressures are in thousandths of a psi.
import random

pub data Reading { gpm: Int, psi: Int }
pub data Kind { rating: Int, section: Int, friction: List<Reading> }
pub data Tip { gpm: Int, needs: Int }
pub data Model { intake: Int, capacity: List<Reading> }

// There are two of each. They're named by a letter and their index, as h0, n1 and p0 are.
pub data Kit { kinds: [Kind; 2], tips: [Tip; 2], models: [Model; 2] }
pub type Pick = Int where 0 <= it <= 1

// No hose is rated for more, so that there are few settings to try.
pub const highest_rating = 40

fn two_rows(first_psi: Int, gpm: Int, psi: Int) -> List<Reading> {
  [Reading { gpm: 0, psi: first_psi }, Reading { gpm, psi }]
}

// Its figures are round, so pressures often land exactly on a limit, and places often tie.
pub fn round_kit() -> Kit {
  Kit {
    kinds: [
      Kind { rating: 30_000, section: 50, friction: two_rows(0, 8, 4_000) },
      Kind { rating: 40_000, section: 50, friction: two_rows(0, 40, 4_000) },
    ],
    tips: [Tip { gpm: 1, needs: 12_000 }, Tip { gpm: 4, needs: 6_000 }],
    models: [
      Model { intake: 2_000, capacity: two_rows(20_000, 6, 8_000) },
      Model { intake: 3_000, capacity: two_rows(34_000, 9, 16_000) },
    ],
  }
}

fn between(edit rng: random.Rng, low: Int, high: Int) -> Int { low + rng.below(high - low + 1) }

// Up to five uneven rows, which may start above 0 gpm. Each changes the psi by `low` to `high`.
fn random_rows(edit rng: random.Rng, psi: Int, low: Int, high: Int) -> List<Reading> {
  var row = Reading { gpm: between(edit rng, 0, 4), psi }
  var rows: List<Reading> = [row]
  for _ in 0..rng.below(5) {
    row.gpm += between(edit rng, 1, 7)
    row.psi = max(0, row.psi + between(edit rng, low, high))
    rows.push(row)
  }

  rows
}

fn random_kind(edit rng: random.Rng) -> Kind {
  least_loss = rng.below(1_000)
  Kind {
    rating: between(edit rng, 25_000, highest_rating * 1000),
    section: between(edit rng, 25, 80),
    friction: random_rows(edit rng, least_loss, 0, 2_500),
  }
}

fn random_tip(edit rng: random.Rng) -> Tip {
  Tip { gpm: between(edit rng, 1, 4), needs: between(edit rng, 4_000, 14_000) }
}

fn random_model(edit rng: random.Rng) -> Model {
  shutoff = between(edit rng, 18_000, 38_000)
  Model { intake: rng.below(4_000), capacity: random_rows(edit rng, shutoff, -9_000, 0) }
}

pub fn random_kit(edit rng: random.Rng) -> Kit {
  Kit {
    kinds: [random_kind(edit rng), random_kind(edit rng)],
    tips: [random_tip(edit rng), random_tip(edit rng)],
    models: [random_model(edit rng), random_model(edit rng)],
  }
}

fn psi_json(psi: Int) -> Text { "{psi / 1000}.{(psi % 1000).zero_pad(3)}" }

fn row_json(gpm: Int, psi: Int) -> Text { "\{ \"gpm\": {gpm}, \"psi\": {psi_json(psi)} }" }

fn rows_json(rows: [Reading]) -> Text {
  "[{rows.map(row => row_json(row.gpm, row.psi)).join(", ")}]"
}

fn Kind.json(self) -> Text {
  "\{ \"rated_psi\": {psi_json(@rating)}, \"section_feet\": {@section},"
    + " \"friction_per_100_feet\": {rows_json(@friction)} }"
}

fn Model.json(self) -> Text {
  "\{ \"min_intake_psi\": {psi_json(@intake)}, \"capacity\": {rows_json(@capacity)} }"
}

fn pair_json(letter: Str, items: [Text]) -> Text {
  "\{ \"{letter}0\": {items[0]}, \"{letter}1\": {items[1]} }"
}

// The kit, as the agency would write it.
pub fn Kit.json(self) -> Text {
  hoses = pair_json("h", @kinds.map(kind => kind.json()))
  nozzles = pair_json("n", @tips.map(tip => row_json(tip.gpm, tip.needs)))
  pumps = pair_json("p", @models.map(model => model.json()))
  "\{ \"hoses\": {hoses}, \"nozzles\": {nozzles}, \"pumps\": {pumps} }"
}

// The same equipment for hoses that are `feet` times as long, with its pressures and its tables'
// flows multiplied. The nozzles draw as little as before, so that a layout can have many.
pub fn Kit.scaled(self, feet: Int, psi: Int, gpm: Int) -> Kit {
  var kit = copy self
  for edit kind in kit.kinds {
    kind.rating *= psi
    for edit row in kind.friction {
      row = Reading { gpm: row.gpm * gpm, psi: row.psi * psi / feet }
    }
  }

  for edit tip in kit.tips { tip.needs *= psi }
  for edit model in kit.models {
    model.intake *= psi
    for edit row in model.capacity { row = Reading { gpm: row.gpm * gpm, psi: row.psi * psi } }
  }

  kit
}

// A stretch starts `back` points before the latest one. Its nozzle is used if nothing follows it.
pub data Leg { back: u8, kind: Pick, length: Int, rise: Int, tip: Pick, is_open: Bool }

// Stet generates these, for hills on which every setup can be tried.
type Span = Int where 30 <= it <= 160
type Rise = Int where -25 <= it <= 30
pub data ShortLeg { back: u8, kind: Pick, length: Span, rise: Rise, tip: Pick, is_open: Bool }
pub type FewLegs = List<ShortLeg> where 1 <= it.size <= 5

pub fn ShortLeg.leg(self) -> Leg {
  Leg { back: @back, kind: @kind, length: @length, rise: @rise, tip: @tip, is_open: @is_open }
}

// How much the ground rises in the first part of the leg, rounded toward 0.
pub fn Leg.rise_over(self, distance: Int) -> Int { @rise * distance / @length }

// `along` is on the leg that ends at the point.
pub type Place = beside | at(point: Int) | along(point: Int, distance: Int)

// A pump other than the first.
pub data Extra { name: Text, model: Pick, place: Place }

// Point 0 is the pump, and leg i ends at point i + 1.
pub data Hill {
  kit: Kit,
  pump: Pick,
  spare: Pick,
  legs: List<Leg>,
  extras: List<Extra> = [],
  gauge: Int? = none,
}

// `scale` multiplies the lengths and the heights.
pub fn random_hill(edit rng: random.Rng, take kit: Kit, max_legs: Int = 5, scale: Int = 1) -> Hill {
  legs = List.filled_by(1 + rng.below(max_legs), _ => Leg {
    back: u8(rng.below(3)),
    kind: rng.below(2),
    length: between(edit rng, 30 * scale, 160 * scale),
    rise: between(edit rng, -25 * scale, 30 * scale),
    tip: rng.below(2),
    is_open: rng.below(4) > 0,
  })

  Hill { kit, pump: rng.below(2), spare: rng.below(2), legs }
}

// The same hill with its shut branches climbing steeply, often past where the pumps lift the water.
pub fn Hill.with_high_branches(self) -> Hill {
  var hill = copy self
  for index, leg in @legs {
    if @gpm(index + 1) == 0 { hill.legs[index].rise = min(leg.rise.abs() * 4, leg.length) }
  }

  hill
}

// The same hill with each length rounded up to half a section, so that many points are couplings.
pub fn Hill.in_half_sections(self) -> Hill {
  var hill = copy self
  for edit leg in hill.legs {
    leg.length = leg.length.round_up(@kit.kinds[leg.kind].section / 2)
  }

  hill
}

// The same hill with every leg climbing, and fewer branches, so that it often needs several pumps.
pub fn Hill.uphill(self) -> Hill {
  var hill = copy self
  for edit leg in hill.legs {
    leg = Leg { ..leg, back: leg.back / 2, rise: leg.rise.abs() }
  }

  hill
}

fn Hill.random_place(self, edit rng: random.Rng) -> Place {
  point = between(edit rng, 1, @legs.size)
  match rng.below(8) {
    0 => :beside
    1 | 2 => :at(@start(point))
    3 => :along(point, 0)
    else => :along(point, rng.below(@legs[point - 1].length))
  }
}

// The same hill with from one to `most` pumps in place, anywhere that a request may put them.
pub fn Hill.with_pumps(self, edit rng: random.Rng, most: Int) -> Hill {
  var hill = copy self
  for index in 0..=rng.below(most) {
    place = @random_place(edit rng)
    if hill.extra_at(place) is none {
      hill.extras.push(Extra { name: "x{index}", model: rng.below(2), place })
    }
  }

  hill
}

// The same hill with gauges that are marked every 1 to `most` psi.
pub fn Hill.with_gauge(self, edit rng: random.Rng, most: Int) -> Hill {
  Hill { ..self, gauge: between(edit rng, 1, most) }
}

pub fn Hill.with_spare(self, place: Place) -> Hill {
  Hill { ..self, extras: @extras + [Extra { name: "pump2", model: @spare, place }] }
}

pub fn Hill.extra_at(self, place: Place) -> Extra? {
  @extras.first_where(extra => extra.place == place)
}

// The pumps along the leg that ends at a point, nearest first, and how far along each is.
pub fn Hill.extras_along(self, point: Int) -> List<(Int, Extra)> {
  var found = List<(Int, Extra)>()
  for extra in @extras {
    if extra.place is :along(end, distance) and end == point { found.push((distance, extra)) }
  }

  found.sorted_by(pair => pair.0)
}

// Two lines leave the pump. One goes down to a camp, and the other forks, with one branch shut on a
// ridge. So a second pump's valve can come between the ridge and the camp.
pub fn random_camp_below_ridge(edit rng: random.Rng, take kit: Kit) -> Hill {
  var legs = List<Leg>()
  for (back, low, high, is_open) in [
    (0, -25, 0, true),
    (1, 0, 25, true),
    (0, 30, 60, false),
    (1, -25, 10, true),
  ] {
    legs.push(Leg {
      back: u8(back),
      kind: rng.below(2),
      length: between(edit rng, 60, 160),
      rise: between(edit rng, low, high),
      tip: rng.below(2),
      is_open,
    })
  }

  Hill { kit, pump: rng.below(2), spare: rng.below(2), legs }
}

pub fn Hill.start(self, point: Int) -> Int { point - 1 - @legs[point - 1].back % point }

pub fn Hill.is_end(self, point: Int) -> Bool {
  every next in 1..=@legs.size { @start(next) != point }
}

// The last nozzle is always open, so that one is.
pub fn Hill.open_tip(self, point: Int) -> Tip? {
  if not @is_end(point) { return none }
  leg = @legs[point - 1]
  if leg.is_open or point == @legs.size { @kit.tips[leg.tip] } else { none }
}

pub fn Hill.height(self, point: Int) -> Int {
  if point == 0 { 0 } else { @height(@start(point)) + @legs[point - 1].rise }
}

pub fn Hill.gpm(self, point: Int) -> Int {
  var total = @open_tip(point)?.gpm else 0
  for next in 1..=@legs.size {
    if @start(next) == point { total += @gpm(next) }
  }

  total
}

pub fn name(point: Int) -> Text {
  if point == 0 { "pump" } else { "{point}" }
}

pub fn Hill.place_words(self, place: Place) -> Text {
  match place {
    :beside => "beside pump"
    :at(point) => "at {name(point)}"
    :along(end, distance) => "between {name(@start(end))} {end} distance={distance}"
  }
}

pub fn Hill.packet(self) -> Text {
  var text = "PLAN 1 p{@pump} p{@spare}\n"
  if @gauge is some(step) { text.add("gauge {step}\n") }
  for index, leg in @legs {
    point = index + 1
    text.add("hose {name(@start(point))} {point} h{leg.kind} {leg.length} {@height(point)}\n")
    state = if @open_tip(point) is none { "shut" } else { "open" }
    if @is_end(point) { text.add("nozzle {point} n{leg.tip} {state}\n") }
  }

  for extra in @extras {
    text.add("placed {extra.name} p{extra.model} {@place_words(extra.place)}\n")
  }

  text
}
