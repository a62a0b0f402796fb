// Lays a line out a leg at a time, as a crew would, and puts in each pump that it's sent for.
import random
import ./asking { ask }
import ./hills { Extra, Hill, random_hill, random_kit, round_kit }

// Sends a proposal back as a placed line, at any position among the others. Returns the hill with
// that pump in, or none if nothing was proposed.
fn send_back(edit rng: random.Rng, hill: Hill) -> Hill? {
  proposal = ask(hill)
  place = try proposal.place()
  name = "x{hill.extras.size}-back"
  position = rng.below(hill.extras.size + 1)
  var built = copy hill
  built.extras.insert(position, Extra { name, model: hill.spare, place })

  // Every figure is the same, and not just the settings.
  var expected = proposal.lines.filter(line => not line.starts_with("place "))
  expected[0] = "APPROVED 1"
  spare = expected.remove(2 + hill.extras.size)
  expected.insert(2 + position, "placed {spare}")
  expect ask(built).lines == expected.map(line => line.replace("pump2", name))
  built
}

test "a proposal that's sent back is approved, with the same settings" {
  set_time_limit(120s)
  (feet, pressure) = each((1, 1), (9, 7))
  var rng = random.new(14), sent_back = 0
  for index in 0..4000 {
    kit = if index % 2 == 0 { round_kit() } else { random_kit(edit rng) }
    var hill = random_hill(edit rng, kit.scaled(feet, pressure, gpm: 1), scale: feet)
    if index % 3 > 0 { hill = hill.uphill().with_pumps(edit rng, 8) }
    if send_back(edit rng, hill) is not none { sent_back += 1 }
  }

  expect sent_back >= 100
}

test "a proposal that was rounded for a gauge is approved when it's sent back" {
  set_time_limit(120s)
  var rng = random.new(19), sent_back = 0
  for index in 0..4000 {
    kit = if index % 2 == 0 { round_kit() } else { random_kit(edit rng) }
    var hill = random_hill(edit rng, kit.scaled(7, 9, gpm: 1), scale: 7).with_gauge(edit rng, 50)
    if index % 3 > 0 { hill = hill.uphill().with_pumps(edit rng, 8) }
    if send_back(edit rng, hill) is not none { sent_back += 1 }
  }

  expect sent_back >= 100
}

test "each proposal for a growing line is approved when it's sent back, until eight are placed" {
  set_time_limit(120s)
  var rng = random.new(15), full = 0
  for _ in 0..20 {
    whole = random_hill(edit rng, round_kit().scaled(7, 9, gpm: 1), max_legs: 60, scale: 7).uphill()
    var hill = Hill { ..whole, legs: [] }
    for leg in whole.legs {
      hill.legs.push(leg)
      hill.legs[hill.legs.size - 1].back = 0
      hill = send_back(edit rng, hill) else continue
    }

    expect hill.extras.size <= 8
    if hill.extras.size == 8 and ask(hill).lines[0] == "REFUSED 1" { full += 1 }
  }

  expect full >= 3
}
