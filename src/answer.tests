// Packets that are out of the ordinary: padded, cut short, or with the largest figures.
import json
import ./samples { reply_to, sample_tables }

// Each figure is as large as the tables allow.
const extreme_tables = `
  {
    "hoses": { "h": { "rated_psi": 10000, "section_feet": 10000,
      "friction_per_100_feet": [{ "gpm": 10000, "psi": 10000 }] } },
    "nozzles": { "n": { "gpm": 10000, "psi": 10000 } },
    "pumps": { "p": { "min_intake_psi": 10000, "capacity": [{ "gpm": 10000, "psi": 10000 }] } }
  }
  `

// The nozzle needs 10,000 psi, friction takes 10,000,000, and the height takes or gives 13,020.
test "the largest figures get a reply, and don't overflow" {
  (height, needs, peak) = each((30_000, 10_023_020, 10_023_020), (-30_000, 9_996_980, 10_010_000))
  packet = "PLAN 7 p\nhose pump a h 100000 {height}\nnozzle a n open"
  expect answer(json.decode<Tables>(extreme_tables), packet)
    == "REFUSED 7\npump-short p gpm=10000 needs={needs} gives=10000\n"
      + "hose-bursts pump a peak={peak} rated=10000\n"
}

test "a request is answered after a blank line, or the byte order mark that an editor adds" {
  start = each("\n", "\r\n", "\u{feff}")
  lines = reply_to(["{start}PLAN 7 mini", "hose pump a 1 400 0", "nozzle a tip-10 open"])
  expect lines[..2] == ["APPROVED 7", "pump mini set=60 gpm=10 reserve=50"]
}

test "a request that has lost a whole branch is answered as a smaller lay" {
  start: List<Str> = [
    "PLAN 7 portable",
    "hose pump wye 1.5 1000 150",
    "hose wye ridge 1 300 220",
    "nozzle ridge tip-10 open",
  ]
  expect reply_to(start + ["hose wye flank 1 200 120", "nozzle flank fog-20 open"])[..2]
    == ["APPROVED 7", "pump portable set=205 gpm=30 reserve=75"]
  expect reply_to(start)[..2] == ["APPROVED 7", "pump portable set=157 gpm=10 reserve=178"]
}

table Blank | text: Str {
  space     | " "
  tab       | "\t"
  line_feed | "\n"
  cr_lf     | "\r\n"
}

// A request for each verdict, one that lacks even an id, and two packets that aren't requests.
const packets: List<Text> = [
  "PLAN 7 mini\nhose pump a 1 400 0\nnozzle a tip-10 open",
  "PLAN 7 mini portable\nhose pump a 1 900 0\nnozzle a fog-20 open",
  "PLAN 7 mini\nhose pump a 1 100 0\nnozzle a fog-60 open",
  "PLAN 7 steam\nhose pump a 1 400 0\nnozzle a tip-10 open",
  "PLAN 7 mini\nhose pump a 1 400 0",
  "PLAN 7 mini\nvalve",
  "PLAN\nhose pump a 1 400 0",
  "UNKNOWN PLAN\nPLAN 7 mini",
  "",
]

test "what can't be seen around a line changes only a complaint's line number" (
  blanks: List<Blank>,
  place: u8,
  has_mark: Bool,
) {
  packet = each(packets)
  padding = blanks.map(blank => blank.text).join("")
  var lines = packet.split('\n').map(line => "{line}") + [""]
  at = place % lines.size
  lines[at] = padding + lines[at]
  padded = (if has_mark { "\u{feff}" } else { "" }) + lines.join("\n")

  tables = sample_tables()
  plain = answer(tables, packet)
  expect (plain is not none) == packet.starts_with("PLAN")
  var expected = plain
  for number in at + 1..lines.size {
    if plain is some(text) and text.contains("line {number}:") {
      expected = text.replace("line {number}:", "line {number + padding.count("\n")}:")
    }
  }

  expect answer(tables, padded) == expected
}
