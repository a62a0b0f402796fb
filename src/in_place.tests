// A crew can always leave a pump stopped. So if a lay is approved, it has to be approved with one
// more pump in place, so long as the water can get past that pump.
import random
import ./asking { ask }
import ./hills { Extra, Hill, Place, random_hill, random_kit, round_kit }

fn is_approved(hill: Hill) -> Bool { ask(hill).lines[0] == "APPROVED 1" }

fn approved_hills(seed: u32) -> List<Hill> {
  var rng = random.new(seed), hills = List<Hill>()
  for index in 0..5000 {
    kit = if index % 2 == 0 { round_kit() } else { random_kit(edit rng) }
    var hill = random_hill(edit rng, kit)
    if index % 3 > 0 { hill = hill.with_pumps(edit rng, 3) }
    if is_approved(hill) { hills.push(hill) }
  }

  expect hills.size >= 1000
  hills
}

test "a pump that would do alone still does with another beside it, whichever is named first" {
  set_time_limit(120s)
  for hill in approved_hills(21) {
    if hill.extra_at(:beside) is not none { continue }
    for first in 0..=1 {
      twin = Extra { name: "twin", model: 1 - first, place: :beside }
      expect is_approved(Hill { ..hill, pump: first, extras: hill.extras + [twin] })
    }
  }
}

test "one more pump in the line never costs a lay its approval, if its table covers the flow" {
  set_time_limit(120s)
  for hill in approved_hills(23) {
    rows = hill.kit.models[hill.spare].capacity
    for end in 1..=hill.legs.size {
      start = hill.start(end)
      for (place, gpm) in [
        (Place.at(start), hill.gpm(start)),
        (Place.along(end, 0), hill.gpm(end)),
      ] {
        if hill.extra_at(place) is not none or rows.all(row => row.gpm < gpm) { continue }
        extra = Extra { name: "extra", model: hill.spare, place }
        expect is_approved(Hill { ..hill, extras: hill.extras + [extra] })
      }
    }
  }
}
