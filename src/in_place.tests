// A crew can always leave a pump stopped. So if a lay is approved, it has to be approved with one
// more pump in place, so long as the water can get past that pump.
import ./asking { ask }
import ./draws { Draw }
import ./hills { Extra, Hill, Place }

fn is_approved(hill: Hill) -> Bool { ask(hill).lines[0] == "APPROVED 1" }

fn approved_hills(seed: u32) -> List<Hill> {
  draw = Draw { seed, count: 5000, max_placed: 3, has_plain_third: true }
  hills = draw.hills().filter(hill => is_approved(hill))
  expect hills.size >= 1000
  hills
}

test "a pump that would do alone still does with another beside it, whichever is named first" {
  set_time_limit(120s)
  for hill in approved_hills(21) {
    if hill.extra_at(:beside) is not none { continue }
    for first in 0..=1 {
      twin = Extra { name: "twin", model: 1 - first, place: :beside }
      expect is_approved(Hill { ..hill, pump: first, extras: hill.extras + [twin] })
    }
  }
}

test "one more pump in the line never costs a lay its approval, if its table covers the flow" {
  set_time_limit(120s)
  for hill in approved_hills(23) {
    rows = hill.kit.models[hill.spare].capacity
    for end in 1..=hill.legs.size {
      start = hill.start(end)
      for (place, gpm) in [
        (Place.at(start), hill.gpm(start)),
        (Place.along(end, 0), hill.gpm(end)),
      ] {
        if hill.extra_at(place) is not none or rows.all(row => row.gpm < gpm) { continue }
        extra = Extra { name: "extra", model: hill.spare, place }
        expect is_approved(Hill { ..hill, extras: hill.extras + [extra] })
      }
    }
  }
}
