// Lays a line out a leg at a time, as a crew would, and puts in each pump that it's sent for.
import random
import ./asking { ask }
import ./draws { Draw, climbs, real_and_high, real_size, small }
import ./hills { Extra, Hill }

// Sends a proposal back as a placed line, at any position among the others. Returns the hill with
// that pump in, or none if nothing was proposed.
fn send_back(edit rng: random.Rng, hill: Hill) -> Hill? {
  proposal = ask(hill)
  place = try proposal.place()
  name = "x{hill.extras.size}-back"
  position = rng.below(hill.extras.size + 1)
  var built = copy hill
  built.extras.insert(position, Extra { name, model: hill.spare, place })

  // Every figure is the same, and not just the settings.
  var expected = proposal.lines.filter(line => not line.starts_with("place "))
  expected[0] = "APPROVED 1"
  spare = expected.remove(2 + hill.extras.size)
  expected.insert(2 + position, "placed {spare}")
  expect ask(built).lines == expected.map(line => line.replace("pump2", name))
  built
}

test "a proposal that's sent back is approved, with the same settings" {
  set_time_limit(120s)
  draw = each(
    Draw { ..climbs(seed: 14, count: 4000), scale: small },
    Draw { ..climbs(seed: 14, count: 4000), scale: real_and_high },
    Draw { ..climbs(seed: 19, count: 4000), scale: real_size, max_step: 50 },
  )
  var sent_back = 0
  draw.for_each((rng, _, hill) => {
    if send_back(edit rng, hill) is not none { sent_back += 1 }
  })

  expect sent_back >= 100
}

test "each proposal for a growing line is approved when it's sent back, until eight are placed" {
  set_time_limit(120s)
  draw = Draw {
    seed: 15,
    count: 20,
    kits: :round,
    scale: real_size,
    max_legs: 60,
    shapes: [:uphill],
  }

  var full = 0
  draw.for_each((rng, _, whole) => {
    var hill = Hill { ..whole, legs: [] }
    for leg in whole.legs {
      hill.legs.push(leg)
      hill.legs[hill.legs.size - 1].back = 0
      hill = send_back(edit rng, hill) else continue
    }

    expect hill.extras.size <= 8
    if hill.extras.size == 8 and ask(hill).lines[0] == "REFUSED 1" { full += 1 }
  })

  expect full >= 3
}
