// Whole requests and their replies, with the sample tables.
import json
import ./samples { reply_to, sample_tables }

test "all the equipment that the tables lack is named once, even if it wouldn't be used" {
  expect reply_to([
    "PLAN 7 portable steam",
    "hose pump wye 1.75 500 0",
    "hose wye a 1.75 100 0",
    "hose wye b 3 100 0",
    "nozzle a tip-10 open",
    "nozzle b foam shut",
  ]) == ["UNKNOWN 7", "pump steam", "hose 1.75", "hose 3", "nozzle foam"]
}

test "one missing hose or nozzle is enough to stop a layout from being worked out" {
  (kind, model, missing) = each(("3", "tip-10", "hose 3"), ("1", "foam", "nozzle foam"))
  expect reply_to(["PLAN 7 mini", "hose pump a {kind} 100 0", "nozzle a {model} open"])
    == ["UNKNOWN 7", missing]
}

test "a name that's nearly right isn't guessed at" {
  expect reply_to(["PLAN 7 Mini", "hose pump a 1.50 100 0", "nozzle a tip-1 open"])
    == ["UNKNOWN 7", "pump Mini", "hose 1.50", "nozzle tip-1"]
}

// By hand, the fog nozzle needs 100 + 32 + 20 + 0.434 * 120 = 204.08 psi from the pump, and the tip
// needs 50 + 32 + 7.5 + 0.434 * 220 = 184.98. The pump gives 280 psi at 30 gpm.
test "the weakest nozzle is the one with the least to spare, and it decides the setting" {
  expect reply_to([
    "PLAN 7 portable",
    "hose pump wye 1.5 1000 150",
    "hose wye ridge 1 300 220",
    "hose wye flank 1 200 120",
    "hose wye creek 1 200 -20",
    "nozzle ridge tip-10 open",
    "nozzle flank fog-20 open",
    "nozzle creek tip-30 shut",
  ])
    == [
      "APPROVED 7",
      "pump portable set=205 gpm=30 reserve=75",
      "weakest flank",
      "hose pump wye gpm=30 friction=32 peak=205",
      "hose wye ridge gpm=10 friction=8 peak=140",
      "hose wye flank gpm=20 friction=20 peak=153",
      "hose wye creek gpm=0 friction=0 peak=214",
      "nozzle ridge gpm=10 psi=70 gate=20",
      "nozzle flank gpm=20 psi=100 gate=0",
    ]
}

test "of two equally weak nozzles, the one on the earlier hose is named" {
  expect reply_to([
    "PLAN 7 mini",
    "hose pump left 1 100 0",
    "hose pump right 1 100 0",
    "nozzle right tip-10 open",
    "nozzle left tip-10 open",
  ]).has("weakest left")
}

test "a line that gravity can feed has a setting of 0" {
  lines = reply_to(["PLAN 7 mini", "hose pump a 1 400 -200", "nozzle a tip-10 open"])
  expect lines[1] == "pump mini set=0 gpm=10 reserve=110"
  expect lines[4] == "nozzle a gpm=10 psi=76 gate=26"
}

test "a shut branch that would burst is refused" {
  expect reply_to([
    "PLAN 7 portable",
    "hose pump a 1 100 0",
    "hose pump gully 0.75 600 -500",
    "nozzle a tip-10 open",
    "nozzle gully mop-5 shut",
  ]) == ["REFUSED 7", "hose-bursts pump gully peak=270 rated=200"]
}

test "a hill that's far too high is refused, with all that's in the way" {
  expect reply_to(["PLAN 7 portable", "hose pump a 1 4000 2000", "nozzle a tip-10 open"]) == [
    "REFUSED 7",
    "pump-short portable gpm=10 needs=1018 gives=335",
    "hose-bursts pump a peak=1018 rated=300",
  ]
}

test "a flow that's past a hose's table or a pump's is refused" {
  expect reply_to(["PLAN 7 portable", "hose pump a 1 100 0", "nozzle a fog-60 open"])
    == ["REFUSED 7", "hose-flow pump a gpm=60"]
  expect reply_to([
    "PLAN 7 mini",
    "hose pump a 1.5 100 0",
    "hose pump b 1.5 100 0",
    "nozzle a fog-60 open",
    "nozzle b fog-60 open",
  ]) == ["REFUSED 7", "pump-flow mini gpm=120"]
}

// One pump would need 50 + 75 + 0.434 * 750 = 450.5 psi. Each 100 feet costs 13.35, so at 1600 the
// first pump needs 213.6 + 20 for the intake, and the second needs 186.9 + 50.
test "a hill that's too high for one pump gets a second, at the coupling that evens the work" {
  expect reply_to(["PLAN 7 portable", "hose pump top 1 3000 750", "nozzle top tip-10 open"]) == [
    "SECOND-PUMP 7",
    "pump portable set=234 gpm=10 reserve=101",
    "pump2 portable set=237 gpm=10 reserve=118",
    "place between pump top distance=1600 height=400",
    "weakest top",
    "hose pump pump2 gpm=10 friction=40 peak=234",
    "hose pump2 top gpm=10 friction=35 peak=237",
    "nozzle top gpm=10 psi=50 gate=0",
  ]
}

// The last 1600 feet fall 357.09 feet and lose 160 psi, so the second pump needs 105.02.
test "a second pump that's between two whole feet of height leaves no nozzle short" {
  lines = reply_to(["PLAN 7 mini", "hose pump a 1 2200 -491", "nozzle a fog-20 open"])
  expect lines[2].starts_with("pump2 mini set=106 ")
  expect lines[3] == "place between pump a distance=600 height=-133"
}

// It stands at 517.65 feet, so set to 116 it would put 200.04 psi in a hose rated for 200.
test "a second pump that's between two whole feet of height bursts no hose" {
  lines = reply_to([
    "PLAN 7 portable",
    "hose pump wye 1 1700 550",
    "hose wye top 1 200 650",
    "hose wye gully 0.75 400 324",
    "nozzle top tip-10 open",
    "nozzle gully mop-5 shut",
  ])
  expect lines[2].starts_with("pump2 portable set=115 ")
  expect lines[3] == "place between pump wye distance=1600 height=517"
}

test "a layout isn't refused for a fraction of a foot that isn't there" {
  lines = reply_to([
    "PLAN 7 engine mini",
    "hose pump a 1 999 189",
    "hose a b 1.5 300 220",
    "nozzle b tip-30 open",
  ])
  expect lines[0] == "SECOND-PUMP 7"
}

// The high branch needs 206 psi from a lone pump, which would burst the thin hose in the gully.
test "a second pump on the high branch spares a low one" {
  lines = reply_to([
    "PLAN 7 portable mini",
    "hose pump gully 0.75 300 -200",
    "hose pump top 1 1000 300",
    "nozzle gully mop-5 open",
    "nozzle top tip-10 open",
  ])
  expect lines[..4] == [
    "SECOND-PUMP 7",
    "pump portable set=104 gpm=15 reserve=218",
    "pump2 mini set=206 gpm=10 reserve=8",
    "place between pump top distance=0 height=0",
  ]
}

// Both branches need 198 psi, and each pump can add 100.
test "a second pump that has to feed both branches goes at their junction" {
  lines = reply_to([
    "PLAN 7 mini",
    "hose pump left 1 700 300",
    "hose pump right 1 700 300",
    "nozzle left tip-10 open",
    "nozzle right tip-10 open",
  ])
  expect lines[1..4]
    == ["pump mini set=99 gpm=20 reserve=1", "pump2 mini set=198 gpm=20 reserve=1", "place at pump"]
}

// A portable pump's table ends at 80 gpm, so one in the line couldn't help.
test "a flow that's too much for one pump is shared with a second beside it" {
  lines = reply_to([
    "PLAN 7 portable",
    "hose pump wye 2.5 100 0",
    "hose wye a 1.5 100 0",
    "hose wye b 1.5 100 0",
    "hose wye c 1 100 0",
    "nozzle a fog-60 open",
    "nozzle b fog-60 open",
    "nozzle c mop-5 open",
  ])
  expect lines[..6] == [
    "SECOND-PUMP 7",
    "pump portable set=116 gpm=63 reserve=40",
    "pump2 portable set=116 gpm=62 reserve=45",
    "place beside pump",
    "weakest a",
    "hose pump wye gpm=125 friction=4 peak=116",
  ]
}

// The summit's 600 feet of water weigh 260.4 psi at the pump, and 43.4 at the ledge.
test "a shut branch above the pump's reach needs no pressure, and bears only its own water" {
  lines = reply_to([
    "PLAN 7 mini",
    "hose pump a 1 400 0",
    "hose pump ledge 1 1000 500",
    "hose ledge summit 1 1000 600",
    "nozzle a tip-10 open",
    "nozzle summit tip-10 shut",
  ])
  expect lines[..2] == ["APPROVED 7", "pump mini set=60 gpm=10 reserve=50"]
  expect lines.has("hose pump ledge gpm=0 friction=0 peak=261")
  expect lines.has("hose ledge summit gpm=0 friction=0 peak=44")
}

fn shut_summit(ledge: Int, summit: Int) -> List<Text> {
  reply_to([
    "PLAN 7 mini",
    "hose pump a 1 400 0",
    "hose pump ledge 1 1000 {ledge}",
    "hose ledge summit 1 1000 {summit}",
    "nozzle a tip-10 open",
    "nozzle summit tip-10 shut",
  ])
}

// This hose holds 691 feet of water. One valve can split 900 feet, but not 1,500.
test "a shut branch that its own water would burst gets a valve partway up, or else is refused" {
  expect shut_summit(500, 900).has("place between pump ledge distance=700 height=350")
  expect shut_summit(1000, 1500) == [
    "REFUSED 7",
    "hose-bursts pump a peak=651 rated=300",
    "hose-bursts pump ledge peak=651 rated=300",
  ]
}

// A line that's shut but still full goes up to a ridge, and a thin hose is worked at the bottom.
fn camp_below_ridge(id: Int, height: Int) -> List<Text> {
  reply_to([
    "PLAN {id} portable",
    "hose pump wye 1.5 100 0",
    "hose wye ridge 1.5 2000 {height}",
    "hose wye camp 0.75 50 0",
    "nozzle ridge tip-10 shut",
    "nozzle camp mop-5 open",
  ])
}

test "a hose that the water in a shut branch would burst gets a valve, or else is refused" {
  expect camp_below_ridge(1, 600).has("place between wye ridge distance=600 height=180")
  expect camp_below_ridge(1, 1200) == [
    "REFUSED 1",
    "hose-bursts pump wye peak=521 rated=300",
    "hose-bursts wye ridge peak=521 rated=300",
    "hose-bursts wye camp peak=521 rated=200",
  ]
}

// 460 feet of water weigh 199.64 psi, and 461 weigh 200.074.
test "the water above a hose counts in its peak, and doesn't help to serve a nozzle" {
  expect camp_below_ridge(2, 460) == [
    "APPROVED 2",
    "pump portable set=32 gpm=5 reserve=315",
    "weakest camp",
    "hose pump wye gpm=5 friction=1 peak=200",
    "hose wye ridge gpm=0 friction=0 peak=200",
    "hose wye camp gpm=5 friction=2 peak=200",
    "nozzle camp gpm=5 psi=30 gate=0",
  ]
  expect camp_below_ridge(2, 461)[0] == "SECOND-PUMP 2"
}

// One pump could serve both nozzles at 145 psi, but the ridge's water would burst the camp's hose.
test "a second pump is proposed when its check valve saves a hose" {
  expect reply_to([
    "PLAN 4 portable",
    "hose pump wye 1.5 100 0",
    "hose wye camp 0.75 50 0",
    "hose wye bench 1.5 1000 200",
    "hose bench ridge 1.5 1500 600",
    "hose bench flank 1 100 200",
    "nozzle camp mop-5 open",
    "nozzle ridge tip-10 shut",
    "nozzle flank tip-10 open",
  ])
    == [
      "SECOND-PUMP 4",
      "pump portable set=94 gpm=15 reserve=228",
      "pump2 portable set=71 gpm=10 reserve=284",
      "place between wye bench distance=800 height=160",
      "weakest flank",
      "hose pump wye gpm=15 friction=1 peak=94",
      "hose wye camp gpm=5 friction=2 peak=94",
      "hose wye pump2 gpm=10 friction=4 peak=94",
      "hose pump2 bench gpm=10 friction=1 peak=191",
      "hose bench ridge gpm=0 friction=0 peak=174",
      "hose bench flank gpm=10 friction=3 peak=174",
      "nozzle camp gpm=5 psi=91 gate=61",
      "nozzle flank gpm=10 psi=50 gate=0",
    ]
}

// The couplings at 200, 300 and 400 feet leave 91, 117 and 95 psi to spare.
test "a second pump goes on a shut branch, if its valve there saves a hose" {
  lay: List<Str> = [
    "PLAN 6 portable",
    "hose pump wye 1.5 100 0",
    "hose wye a 1 100 0",
    "hose wye b 1.5 1000 600",
    "hose wye c 0.75 100 0",
    "nozzle a tip-10 open",
    "nozzle c tip-10 open",
  ]
  expect reply_to(lay + ["nozzle b tip-10 open"])[0] == "SECOND-PUMP 6"
  expect reply_to(lay + ["nozzle b tip-10 shut"]) == [
    "SECOND-PUMP 6",
    "pump portable set=63 gpm=20 reserve=247",
    "pump2 portable set=0 gpm=0 reserve=360",
    "place between wye b distance=300 height=180",
    "weakest c",
    "hose pump wye gpm=20 friction=2 peak=79",
    "hose wye a gpm=10 friction=3 peak=79",
    "hose wye pump2 gpm=0 friction=0 peak=79",
    "hose pump2 b gpm=0 friction=0 peak=183",
    "hose wye c gpm=10 friction=11 peak=79",
    "nozzle a gpm=10 psi=59 gate=9",
    "nozzle c gpm=10 psi=50 gate=0",
  ]
}

// The flank needs 73.172 psi at the wye, and gets 73.224. Set to 74, the second pump would put
// 200.294 psi in the gully's hose.
test "a second pump that's only there for its valve isn't turned up until it bursts a hose" {
  lines = reply_to([
    "PLAN 7 portable",
    "hose pump wye 1.5 10 4",
    "hose wye camp 0.75 300 -288",
    "hose wye bench 1.5 10 4",
    "hose bench ridge 1.5 200 173",
    "hose bench gully 0.75 300 -287",
    "hose bench flank 1 100 102",
    "nozzle camp mop-5 shut",
    "nozzle ridge tip-10 shut",
    "nozzle gully mop-5 shut",
    "nozzle flank mop-5 open",
  ])
  expect lines[..4] == [
    "SECOND-PUMP 7",
    "pump portable set=75 gpm=5 reserve=272",
    "pump2 portable set=0 gpm=5 reserve=347",
    "place between wye bench distance=0 height=4",
  ]
}

test "a second pump that already gets enough pressure is set to 0" {
  expect reply_to([
    "PLAN 8 portable",
    "hose pump wye 1.5 100 0",
    "hose wye camp 0.75 50 0",
    "hose wye bench 1.5 1000 100",
    "hose wye knob 1 1000 200",
    "hose bench ridge 1.5 1500 600",
    "hose bench flank 1 100 100",
    "nozzle camp mop-5 open",
    "nozzle knob tip-10 open",
    "nozzle ridge tip-10 shut",
    "nozzle flank tip-10 open",
  ])
    == [
      "SECOND-PUMP 8",
      "pump portable set=165 gpm=25 reserve=130",
      "pump2 portable set=0 gpm=10 reserve=335",
      "place between wye bench distance=0 height=0",
      "weakest knob",
      "hose pump wye gpm=25 friction=3 peak=165",
      "hose wye camp gpm=5 friction=2 peak=165",
      "hose wye pump2 gpm=10 friction=0 peak=165",
      "hose pump2 bench gpm=10 friction=4 peak=261",
      "hose wye knob gpm=10 friction=25 peak=165",
      "hose bench ridge gpm=0 friction=0 peak=217",
      "hose bench flank gpm=10 friction=3 peak=217",
      "nozzle camp gpm=5 psi=161 gate=131",
      "nozzle knob gpm=10 psi=50 gate=0",
      "nozzle flank gpm=10 psi=112 gate=62",
    ]
}

test "of settings that leave the same margin, the first pump gets the lowest" {
  expect reply_to([
    "PLAN 7 portable",
    "hose pump bench 1 500 233",
    "hose bench knob 1.5 400 399",
    "hose knob top 1.5 200 472",
    "nozzle top tip-30 open",
  ])
    == [
      "SECOND-PUMP 7",
      "pump portable set=191 gpm=30 reserve=89",
      "pump2 portable set=216 gpm=30 reserve=84",
      "place between pump bench distance=400 height=186",
      "weakest top",
      "hose pump pump2 gpm=30 friction=90 peak=191",
      "hose pump2 bench gpm=30 friction=23 peak=216",
      "hose bench knob gpm=30 friction=13 peak=196",
      "hose knob top gpm=30 friction=7 peak=124",
      "nozzle top gpm=30 psi=50 gate=0",
    ]
}

// The ridge is 500 feet above the nozzle, which weighs exactly 217 psi.
test "a second pump between two whole feet of height adds nothing to the weight that passes it" {
  lines = reply_to([
    "PLAN 7 portable",
    "hose pump ridge 1.5 1100 499",
    "hose pump a 1 2400 -1",
    "nozzle ridge tip-10 shut",
    "nozzle a fog-20 open",
  ])
  expect lines.has("place between pump a distance=1300 height=0")
  expect lines.has("hose pump2 a gpm=20 friction=110 peak=217")
}

// The ridge is 1,570 feet along a line of 100-foot hoses.
test "a second pump goes at the coupling past a ridge that has none" {
  expect reply_to([
    "PLAN 5 portable",
    "hose pump gully 1 630 120",
    "hose gully ridge 1 940 400",
    "hose ridge top 1 1430 750",
    "nozzle top tip-10 open",
  ])
    == [
      "SECOND-PUMP 5",
      "pump portable set=237 gpm=10 reserve=98",
      "pump2 portable set=234 gpm=10 reserve=121",
      "place between ridge top distance=30 height=407",
      "weakest top",
      "hose pump gully gpm=10 friction=16 peak=237",
      "hose gully ridge gpm=10 friction=24 peak=185",
      "hose ridge pump2 gpm=10 friction=1 peak=64",
      "hose pump2 top gpm=10 friction=35 peak=234",
      "nozzle top gpm=10 psi=50 gate=0",
    ]
}

test "a change of kind starts the count of couplings again" {
  lines = reply_to([
    "PLAN 6 portable",
    "hose pump ridge 1.5 1550 390",
    "hose ridge top 1 1450 750",
    "nozzle top tip-10 open",
  ])
  expect lines[1].starts_with("pump portable set=223 ")
  expect lines[2].starts_with("pump2 portable set=216 ")
  expect lines[3] == "place between ridge top distance=200 height=439"
}

test "a wye starts the count of couplings again, even if its other branch is shut" {
  lines = reply_to([
    "PLAN 7 portable",
    "hose pump wye 1 1550 390",
    "hose wye top 1 1450 750",
    "hose wye spot 1 100 390",
    "nozzle top tip-10 open",
    "nozzle spot mop-5 shut",
  ])
  expect lines[1].starts_with("pump portable set=242 ")
  expect lines[2].starts_with("pump2 portable set=230 ")
  expect lines[3] == "place between wye top distance=100 height=414"
  expect lines.has("hose wye spot gpm=0 friction=0 peak=73")
}

// Each figure is as large as the tables allow.
const extreme_tables = `
  {
    "hoses": { "h": { "rated_psi": 10000, "section_feet": 10000,
      "friction_per_100_feet": [{ "gpm": 10000, "psi": 10000 }] } },
    "nozzles": { "n": { "gpm": 10000, "psi": 10000 } },
    "pumps": { "p": { "min_intake_psi": 10000, "capacity": [{ "gpm": 10000, "psi": 10000 }] } }
  }
  `

// The nozzle needs 10,000 psi, friction takes 10,000,000, and the height takes or gives 13,020.
test "the largest figures get a reply, and don't overflow" {
  (height, needs, peak) = each((30_000, 10_023_020, 10_023_020), (-30_000, 9_996_980, 10_010_000))
  packet = "PLAN 7 p\nhose pump a h 100000 {height}\nnozzle a n open"
  expect answer(json.decode<Tables>(extreme_tables), packet)
    == "REFUSED 7\npump-short p gpm=10000 needs={needs} gives=10000\n"
      + "hose-bursts pump a peak={peak} rated=10000\n"
}

test "a request is answered after a blank line, or the byte order mark that an editor adds" {
  start = each("\n", "\r\n", "\u{feff}")
  lines = reply_to(["{start}PLAN 7 mini", "hose pump a 1 400 0", "nozzle a tip-10 open"])
  expect lines[..2] == ["APPROVED 7", "pump mini set=60 gpm=10 reserve=50"]
}

table Blank | text: Str {
  space     | " "
  tab       | "\t"
  line_feed | "\n"
  cr_lf     | "\r\n"
}

// A request for each verdict, one that lacks even an id, and two packets that aren't requests.
const packets: List<Text> = [
  "PLAN 7 mini\nhose pump a 1 400 0\nnozzle a tip-10 open",
  "PLAN 7 mini portable\nhose pump a 1 900 0\nnozzle a fog-20 open",
  "PLAN 7 mini\nhose pump a 1 100 0\nnozzle a fog-60 open",
  "PLAN 7 steam\nhose pump a 1 400 0\nnozzle a tip-10 open",
  "PLAN 7 mini\nhose pump a 1 400 0",
  "PLAN 7 mini\nvalve",
  "PLAN\nhose pump a 1 400 0",
  "UNKNOWN PLAN\nPLAN 7 mini",
  "",
]

test "what can't be seen around a line changes only a complaint's line number" (
  blanks: List<Blank>,
  place: u8,
  has_mark: Bool,
) {
  packet = each(packets)
  padding = blanks.map(blank => blank.text).join("")
  var lines = packet.split('\n').map(line => "{line}") + [""]
  at = place % lines.size
  lines[at] = padding + lines[at]
  padded = (if has_mark { "\u{feff}" } else { "" }) + lines.join("\n")

  tables = sample_tables()
  plain = answer(tables, packet)
  expect (plain is not none) == packet.starts_with("PLAN")
  var expected = plain
  for number in at + 1..lines.size {
    if plain is some(text) and text.contains("line {number}:") {
      expected = text.replace("line {number}:", "line {number + padding.count("\n")}:")
    }
  }

  expect answer(tables, padded) == expected
}
