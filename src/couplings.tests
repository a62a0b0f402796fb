// Where the couplings are. After the worked cases, this unrolls each drawn hill's hoses a foot at a
// time, as a crew would, and notes where they're joined.
import ./asking { ask }
import ./draws { Draw, real_and_high, real_size, small }
import ./hills { Extra, Hill, Place, random_camp_below_ridge }
import ./samples { reply_to }

// The ridge is 1,570 feet along a line of 100-foot hoses.
test "a second pump goes at the coupling past a ridge that has none" {
  expect reply_to([
    "PLAN 5 portable",
    "hose pump gully 1 630 120",
    "hose gully ridge 1 940 400",
    "hose ridge top 1 1430 750",
    "nozzle top tip-10 open",
  ])
    == [
      "SECOND-PUMP 5",
      "pump portable set=237 gpm=10 reserve=98",
      "pump2 portable set=234 gpm=10 reserve=121",
      "place between ridge top distance=30 height=407",
      "weakest top",
      "hose pump gully gpm=10 friction=16 peak=237",
      "hose gully ridge gpm=10 friction=24 peak=185",
      "hose ridge pump2 gpm=10 friction=1 peak=64",
      "hose pump2 top gpm=10 friction=35 peak=234",
      "nozzle top gpm=10 psi=50 gate=0",
    ]
}

test "a change of kind starts the count of couplings again" {
  lines = reply_to([
    "PLAN 6 portable",
    "hose pump ridge 1.5 1550 390",
    "hose ridge top 1 1450 750",
    "nozzle top tip-10 open",
  ])
  expect lines[1].starts_with("pump portable set=223 ")
  expect lines[2].starts_with("pump2 portable set=216 ")
  expect lines[3] == "place between ridge top distance=200 height=439"
}

test "a wye starts the count of couplings again, even if its other branch is shut" {
  lines = reply_to([
    "PLAN 7 portable",
    "hose pump wye 1 1550 390",
    "hose wye top 1 1450 750",
    "hose wye spot 1 100 390",
    "nozzle top tip-10 open",
    "nozzle spot mop-5 shut",
  ])
  expect lines[1].starts_with("pump portable set=242 ")
  expect lines[2].starts_with("pump2 portable set=230 ")
  expect lines[3] == "place between wye top distance=100 height=414"
  expect lines.has("hose wye spot gpm=0 friction=0 peak=73")
}

test "a wye that's left out is lost to the count of couplings, but a one-foot stub keeps it" {
  lay: List<Str> = [
    "PLAN 3 portable",
    "hose pump wye 1 1050 250",
    "hose wye top 1 2000 750",
    "nozzle top tip-10 open",
  ]
  expect reply_to(lay).has("place between wye top distance=650 height=412")
  expect reply_to(lay + ["hose wye stub 1 1 250", "nozzle stub tip-10 shut"]) == [
    "SECOND-PUMP 3",
    "pump portable set=235 gpm=10 reserve=100",
    "pump2 portable set=237 gpm=10 reserve=118",
    "place between wye top distance=600 height=400",
    "weakest top",
    "hose pump wye gpm=10 friction=27 peak=235",
    "hose wye pump2 gpm=10 friction=15 peak=127",
    "hose pump2 top gpm=10 friction=35 peak=237",
    "hose wye stub gpm=0 friction=0 peak=127",
    "nozzle top gpm=10 psi=50 gate=0",
  ]
}

test "a third pump goes at a coupling that's counted from the placed one" {
  expect reply_to([
    "PLAN 2 portable",
    "hose pump top 1.5 5000 1200",
    "nozzle top fog-20 open",
    "placed road portable between pump top distance=1750",
  ])
    == [
      "SECOND-PUMP 2",
      "pump portable set=227 gpm=20 reserve=83",
      "placed road portable set=257 gpm=20 reserve=73",
      "pump2 portable set=248 gpm=20 reserve=82",
      "place between pump top distance=3750 height=900",
      "weakest top",
      "hose pump road gpm=20 friction=25 peak=227",
      "hose road pump2 gpm=20 friction=28 peak=257",
      "hose pump2 top gpm=20 friction=18 peak=248",
      "nozzle top gpm=20 psi=100 gate=0",
    ]
}

// Goes on from a point, with `left` feet of the hose that arrived there still to unroll.
fn unroll(hill: Hill, point: Int, left: Int, edit couplings: List<Place>) {
  var ends = List<Int>()
  for end in 1..=hill.legs.size {
    if hill.start(end) == point { ends.push(end) }
  }

  // A pump, a wye or a reducer is screwed to the end of a hose.
  has_fitting = point == 0
    or hill.extra_at(:at(point)) is not none
    or ends.any(end => hill.extra_at(:along(end, 0)) is not none)
    or ends.size > 1
    or ends.any(end => hill.legs[end - 1].kind != hill.legs[point - 1].kind)
  if has_fitting or left == 0 { couplings.push(:at(point)) }
  for end in ends {
    leg = hill.legs[end - 1]
    var in_hand = if has_fitting { 0 } else { left }
    for distance in 0..leg.length {
      if in_hand == 0 or hill.extra_at(:along(end, distance)) is not none {
        couplings.push(:along(end, distance))
        in_hand = hill.kit.kinds[leg.kind].section
      }

      in_hand -= 1
    }

    unroll(hill, end, in_hand, edit couplings)
  }
}

// Returns true if the second pump isn't a whole number of sections from its stretch's start.
fn check_place(hill: Hill) -> Bool {
  place = ask(hill).place() else return false
  var couplings = List<Place>()
  unroll(hill, 0, 0, edit couplings)
  expect place is :beside or couplings.has(place)
  expect hill.extra_at(place) is none

  place is :along(end, distance) and distance % hill.kit.kinds[hill.legs[end - 1].kind].section != 0
}

test "a second pump is only ever sent to where two hoses are joined" {
  set_time_limit(120s)
  draw = Draw { seed: 7, count: 2500, scale: each(small, real_size) }
  var counted_on = 0
  for index, drawn in draw.hills() {
    // Two kinds may have the same figures, and still be two kinds.
    var hill = copy drawn
    if index % 5 == 0 { hill.kit.kinds[1] = hill.kit.kinds[0] }
    counted_on += [hill, hill.in_half_sections()].count(variant => check_place(variant))
  }

  expect counted_on >= 20
}

test "among placed pumps, the spare is only ever sent to a joint that's free" {
  set_time_limit(120s)
  scale = each(small, real_and_high)
  draw = Draw { seed: 9, count: 5000, scale, shapes: [:uphill], max_placed: 4 }
  counted_on = draw.hills().count(hill => check_place(hill))
  expect counted_on >= 50
}

// Puts the spare in at each free place in turn, as a crew that didn't believe a refusal might.
fn check_refusal(hill: Hill) {
  var places: List<Place> = [:beside]
  unroll(hill, 0, 0, edit places)
  for place in places {
    if hill.extra_at(place) is not none or (place is :at(point) and hill.is_end(point)) { continue }
    spare = Extra { name: "spare", model: hill.spare, place }
    verdict = ask(Hill { ..hill, extras: hill.extras + [spare] }).lines[0]
    expect verdict is "REFUSED 1" | "SECOND-PUMP 1"
  }
}

test "no lay is refused that would be approved with the spare at some free joint" {
  set_time_limit(120s)
  var refused = 0
  Draw { seed: 22, count: 500, shapes: [:high_branches] }.for_each((rng, index, drawn) => {
    for bare in [drawn, random_camp_below_ridge(edit rng, drawn.kit)] {
      hill = if index % 3 == 0 { bare.with_pumps(edit rng, 3) } else { bare }
      if ask(hill).lines[0] != "REFUSED 1" { continue }
      check_refusal(hill)
      refused += 1
    }
  })

  expect refused >= 200
}
