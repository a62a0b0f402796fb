// Compares the server's replies with those of the slow model in model.tests.
import random
import ./asking { Reply, ask, field }
import ./draws { Draw, Scale, climbs, real_size, small }
import ./hills { FewLegs, Hill, Leg, Pick, random_kit, round_kit }
import ./model { Lay, Setup, along_line, best_place, best_setup, lay_of, share_of }

fn Reply.setup(self, lay: Lay) -> Setup {
  settings = lay.nodes.map(node => {
    if node.extra is some(extra) { field(@line_of(extra), "set") } else { 0 }
  })

  Setup { share: share_of(lay.hill), at_water: @setting_at_water(lay.hill), settings }
}

// Going only by the reported figures, what enters each point leaves it.
fn Reply.is_balanced(self, hill: Hill) -> Bool {
  var net = Map<Text, Int>()
  if hill.extra_at(:beside) is some(twin) { net["pump"] = field(@line_of(twin), "gpm") }
  for line in @lines {
    match line.words().list() {
      ["pump", ..] => net.get_or_insert("pump", 0) += field(line, "gpm")
      ["hose", from, to, ..] => {
        net.get_or_insert(from, 0) -= field(line, "gpm")
        net.get_or_insert(to, 0) += field(line, "gpm")
      }
      ["nozzle", point, ..] => net.get_or_insert(point, 0) -= field(line, "gpm")
      else => {}
    }
  }

  net.all((_, gpm) => gpm == 0)
}

// Checks every figure in a reply. Returns its setup, unless it refuses.
fn check_figures(hill: Hill, reply: Reply) -> Setup? {
  // Something has to be in the way, unless the reply approves. It may approve all the same, if one
  // pump can be turned up to help another.
  refusal = lay_of(hill).refusal()
  is_approved = reply.lines[0] == "APPROVED 1"
  expect (refusal.size == 1) == is_approved or (is_approved and hill.extras.size > 0)
  if reply.lines[0] == "REFUSED 1" {
    expect reply.lines == refusal
    return none
  }

  lay = lay_of(reply.carried_out(hill))
  setup = reply.setup(lay)
  margin = lay.trial(setup).margin
  expect margin >= 0 and reply.is_balanced(lay.hill)
  expect reply.lines == lay.instructions(setup)

  // No pump could be turned down, or stopped, without losing some margin.
  expect setup.at_water == 0
    or lay.trial(Setup { ..setup, at_water: setup.at_water - 1 }).margin < margin
  for at, setting in setup.settings {
    if setting == 0 { continue }
    for lower in [0, setting - 1] {
      var other = copy setup
      other.settings[at] = lower
      expect lay.trial(other).margin < margin
    }
  }

  setup
}

// Checks the figures, and that no other setup would be better. Returns the kind of reply: its
// second pump's place, or its last obstacle.
fn compare_with_model(hill: Hill) -> Text {
  reply = ask(hill)
  setup = check_figures(hill, reply)
  if best_setup(hill) is some((best, _)) {
    expect reply.lines[0] == "APPROVED 1" and setup == best
    return "approved"
  }

  (place, best) = best_place(hill) else {
    expect reply.lines[0] == "REFUSED 1"
    return reply.lines[reply.lines.size - 1].cut(' ').0
  }

  expect reply.place() == place and setup == best
  reply.line("place").words().list()[1]
}

test "the reply agrees with the model" (pump: Pick, spare: Pick, legs: FewLegs, seed: u32) {
  var rng = random.new(seed)
  for kit in [round_kit(), random_kit(edit rng)] {
    _ = compare_with_model(Hill { kit, pump, spare, legs: legs.map(leg => leg.leg()) })
  }
}

const every_kind_of_reply: List<Text> = [
  "approved", "at", "beside", "between", "hose-bursts", "hose-flow", "pump-flow", "pump-short",
]

test "the model agrees on hills with round tables, which get every kind of reply" {
  set_time_limit(120s)
  hills = Draw { seed: 1, count: 1000, kits: :round }.hills()
  expect Set.of(hills.map(hill => compare_with_model(hill))) == Set.of(every_kind_of_reply)
}

test "the model agrees on hills with uneven tables, which get every kind of reply" {
  set_time_limit(120s)
  hills = Draw { seed: 2, count: 1000, kits: :uneven }.hills()
  expect Set.of(hills.map(hill => compare_with_model(hill))) == Set.of(every_kind_of_reply)
}

test "the model agrees on hills where a second pump's valve may be all that's needed" {
  set_time_limit(120s)
  var valves = 0
  for hill in Draw { seed: 6, count: 1000, ground: :camp_below_ridge }.hills() {
    is_proposed = compare_with_model(hill) is "at" | "between"

    // One pump would do, but for the ridge.
    var level = copy hill
    level.legs[2].rise = 0
    if is_proposed and best_setup(level) is not none { valves += 1 }
  }

  expect valves >= 100
}

test "the model agrees on lines that run on through points, of which many are couplings" {
  set_time_limit(120s)
  var at_couplings = 0
  for drawn in Draw { seed: 8, count: 500, kits: :round }.hills() {
    var hill = drawn.in_half_sections()
    for edit leg in hill.legs { leg.back = 0 }

    // The kinds differ only in name, which still starts the count again.
    hill.kit.kinds[0] = hill.kit.kinds[1]
    if compare_with_model(hill) == "at" and ask(hill).place() is some(:at(point)) {
      if along_line(hill, point) > 0 { at_couplings += 1 }
    }
  }

  expect at_couplings >= 5
}

test "the model agrees on hills with placed pumps, which also get every kind of reply" {
  set_time_limit(120s)
  draw = Draw { seed: 12, count: 1500, shapes: [each(:as_drawn, :uphill)] }
  var kinds = Set<Text>()
  draw.for_each((rng, index, drawn) => {
    bare = if index % 3 == 0 { drawn.in_half_sections() } else { drawn }
    kinds.add(compare_with_model(bare.with_pumps(edit rng, 3)))
  })

  expect kinds == Set.of(every_kind_of_reply)
}

test "the model agrees where placed pumps' valves hold back a ridge's water" {
  set_time_limit(120s)
  var saved = 0
  for hill in Draw { seed: 13, count: 500, ground: :camp_below_ridge, max_placed: 3 }.hills() {
    is_approved = compare_with_model(hill) == "approved"
    if is_approved and best_setup(Hill { ..hill, extras: [] }) is none { saved += 1 }
  }

  expect saved >= 20
}

test "the model agrees where rounding a second pump's setting up would cost it a psi of reserve" {
  legs: List<Leg> = [
    Leg { back: 0, kind: 0, length: 84, rise: -13, tip: 0, is_open: true },
    Leg { back: 1, kind: 1, length: 99, rise: 16, tip: 0, is_open: true },
    Leg { back: 0, kind: 1, length: 115, rise: 56, tip: 1, is_open: false },
    Leg { back: 1, kind: 1, length: 159, rise: -5, tip: 1, is_open: true },
  ]
  expect compare_with_model(Hill { kit: round_kit(), pump: 1, spare: 0, legs }) == "between"
}

// Such hills have too many setups to try, so this doesn't show that the place is the best.
fn check_large_hills(count: Int, max_legs: Int, scale: Scale, max_placed: Int? = none) {
  var verdicts = Map<Text, Int>()
  for hill in Draw { seed: 3, count, kits: :uneven, scale, max_legs, max_placed }.hills() {
    reply = ask(hill)
    _ = check_figures(hill, reply)
    verdicts.increment(reply.lines[0])
  }

  expect verdicts.keys().sorted() == ["APPROVED 1", "REFUSED 1", "SECOND-PUMP 1"]
}

// The tables cover the flow of the many nozzles that 25 legs can have.
const real_size_with_flow = Scale { ..real_size, gpm: 7 }

test "the figures are right on hills of a real size" {
  set_time_limit(120s)
  check_large_hills(300, max_legs: 25, scale: real_size_with_flow)
}

test "the figures are right on hills with very many branches" {
  set_time_limit(120s)
  check_large_hills(40, max_legs: 150, scale: Scale { feet: 3, psi: 9, gpm: 61 })
}

test "the figures are right with huge lengths, heights and pressures" {
  set_time_limit(120s)
  check_large_hills(100, max_legs: 5, scale: Scale { feet: 125, psi: 131, gpm: 2 })
}

test "the figures are right on hills of a real size, with up to eight placed pumps" {
  set_time_limit(120s)
  check_large_hills(600, max_legs: 25, scale: real_size_with_flow, max_placed: 8)
}

// Every way to round up some of a setup's settings and leave the rest. The last rounds them all.
fn Setup.roundings(self, step: Int) -> List<Setup> {
  var setups: List<Setup> = [self]
  for at, setting in [@at_water] + @settings {
    var mark = 0
    while mark < setting { mark += step }
    if mark == setting { continue }
    for setup in copy setups {
      var rounded = copy setup
      if at == 0 { rounded.at_water = mark } else { rounded.settings[at - 1] = mark }
      setups.push(rounded)
    }
  }

  setups
}

// Checks a reply against the one for the same hill with no gauge. Returns how many of its settings
// could be rounded, in a word.
fn compare_rounding(hill: Hill) -> Text {
  step = hill.gauge else panic("the hill has a gauge")
  plain = Hill { ..hill, gauge: none }
  (exact, reply) = (ask(plain), ask(hill))
  setup = check_figures(plain, exact) else {
    expect reply == exact
    return "refused"
  }

  // The reply rounds every pump that any safe choice does.
  lay = lay_of(exact.carried_out(hill))
  choices = setup.roundings(step)
  var highest = copy setup
  for choice in choices {
    if lay.trial(choice).margin < 0 { continue }
    highest.at_water = max(highest.at_water, choice.at_water)
    for at, setting in choice.settings { highest.settings[at] = max(highest.settings[at], setting) }
  }

  expect lay.trial(highest).margin >= 0 and reply.lines == lay.instructions(highest)
  if highest == choices.last() { "all" } else if highest == setup { "none" } else { "some" }
}

test "with a gauge, every setting that can safely be rounded is, and the figures follow" {
  set_time_limit(120s)
  (scale, max_step) = each((small, 8), (real_size, 50))
  var kinds = Map<Text, Int>()
  for hill in Draw { ..climbs(seed: 16, count: 3000), scale, max_step }.hills() {
    kinds.increment(compare_rounding(hill))
  }

  expect kinds.keys().sorted() == ["all", "none", "refused", "some"]
  expect kinds.all((_, count) => count >= 20)
}
