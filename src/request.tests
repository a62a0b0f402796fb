fn complaint(packet: [u8]) -> Text? {
  _ = parse(packet) catch e { return e.reason }
  none
}

// A chain of stretches with one nozzle at its end.
fn chain(stretches: Int, length: Int) -> Text {
  var packet = "PLAN 1 mini\nhose pump 1 1 {length} 0\n"
  for point in 1..stretches { packet.add("hose {point} {point + 1} 1 {length} 0\n") }
  packet + "nozzle {stretches} tip-10 open\n"
}

test "a branching layout is read, whatever its spacing and line endings" {
  request = parse(
    "PLAN 7 portable mini\r\nhose pump wye 1.5 500 40\r\n\r\n hose  wye a\t1 200 -10\n"
      + "nozzle a tip-10 open\nhose wye b 0.75 100 140\nnozzle b mop-5 shut"
  )
  expect request.pump == "portable" and request.spare == "mini"

  open = NozzleLine { model: "tip-10", is_open: true }
  shut = NozzleLine { model: "mop-5", is_open: false }
  expect request.hoses == [
    HoseLine { from: 0, to: "wye", kind: "1.5", length: 500, height: 40 },
    HoseLine { from: 1, to: "a", kind: "1", length: 200, height: -10, nozzle: open },
    HoseLine { from: 1, to: "b", kind: "0.75", length: 100, height: 140, nozzle: shut },
  ]
}

test "the spare is of the first pump's model, unless it's named" {
  expect parse(chain(1, 100)).spare == "mini"
}

expect reply_id("PLAN 7 mini\n") == "7"
expect reply_id("PLAN\nhose") == "?"
expect reply_id("PLAN {"7".repeat(65)} mini") == "?"
expect reply_id("PLANS 7 mini") is none
expect reply_id("") is none

expect complaint("PLAN 7") == "line 1: expected PLAN ID PUMP [SPARE]"
expect complaint("PLAN {"7".repeat(65)} mini") == "line 1: the id is over 64 bytes"
expect complaint(concat(["PLAN 7 ", [255]])) == "the packet isn't UTF-8"

test "a bad line is refused by its number" {
  (line, reason) = each(
    ("valve a", "expected hose, nozzle, placed or gauge"),
    ("hose pump b 1 100", "expected hose FROM TO KIND LENGTH HEIGHT"),
    ("nozzle a tip-10 ajar", "expected nozzle POINT MODEL open|shut"),
    ("hose b b 1 100 0", "no earlier hose ends at b"),
    ("hose pump a 1 100 0", "the name a is taken"),
    ("hose a pump 1 100 0", "the name pump is taken"),
    ("hose a pump2 1 100 0", "the name pump2 is taken"),
    ("hose pump b 1 0 0", "a length is 1 to 100000 whole feet"),
    ("hose pump b 1 99.5 0", "a length is 1 to 100000 whole feet"),
    ("hose pump b 1 99999999999999999999 0", "a length is 1 to 100000 whole feet"),
    ("hose pump b 1 40000 -30001", "a height is -30000 to 30000 whole feet"),
    ("hose a b 1 100 -51", "100 feet of hose can't span 101 feet of height"),
    ("nozzle pump tip-10 open", "no earlier hose ends at pump"),
    ("nozzle a tip-30 shut", "a already has a nozzle"),
  )
  packet = "PLAN 7 mini\nhose pump a 1 100 50\nnozzle a tip-10 open\n{line}"
  expect complaint(packet) == "line 4: {reason}"
}

test "a layout that isn't whole is refused" {
  start = "PLAN 7 mini\nhose pump a 1 100 50\n"
  expect complaint("PLAN 7 mini") == "no nozzle is open"
  expect complaint(start + "nozzle a tip-10 shut") == "no nozzle is open"
  expect complaint(start) == "a has no nozzle"
  expect complaint(start + "nozzle a tip-10 open\nhose a b 1 100 0\nnozzle b tip-10 open")
    == "a hose leaves the nozzle at a"
}

test "a request may reach each limit, but not pass it" {
  expect complaint(chain(200, 500)) is none
  expect complaint(chain(201, 100)) == "line 202: over 200 stretches"
  expect complaint(chain(11, 9091)) == "over 100000 feet of hose"
  expect complaint(chain(1, 100).pad_end(8192)) is none
  expect complaint(chain(1, 100).pad_end(8193)) == "the packet is over 8192 bytes"
}

const two_stretches = "PLAN 6 portable mini\nhose pump road 1.5 1000 200\n"
  + "hose road top 1.5 4000 1200\nnozzle top fog-20 open\n"

test "placed pumps are read in their order, and a point and 0 feet from it are two places" {
  request = parse(
    two_stretches
      + "placed a mini between road top distance=3999\nplaced b engine beside pump\n"
      + "placed c mini at road\nplaced d mini between road top distance=0\nplaced e mini at pump"
  )
  expect request.placed == [
    PlacedLine { name: "a", model: "mini", place: :between(2, 3999) },
    PlacedLine { name: "b", model: "engine", place: :beside },
    PlacedLine { name: "c", model: "mini", place: :at(1) },
    PlacedLine { name: "d", model: "mini", place: :between(2, 0) },
    PlacedLine { name: "e", model: "mini", place: :at(0) },
  ]
}

test "a bad placed line is refused by its number" {
  bad_form = "expected placed NAME MODEL, and beside pump, at POINT or between FROM TO distance=D"
  bad_distance = "expected distance=D, where D is 0 to 999 whole feet"
  (line, reason) = each(
    ("placed x mini", bad_form),
    ("placed x mini beside road", bad_form),
    ("placed x mini between pump road distance=500 height=100", bad_form),
    ("placed x mini at creek", "no earlier hose ends at creek"),
    ("placed x mini at low", "no earlier hose ends at low"),
    ("placed x mini between pump top distance=500", "no hose goes from pump to top"),
    ("placed x mini between pump road distance=1000", bad_distance),
    ("placed x mini between pump road distance=-1", bad_distance),
    ("placed x mini between pump road distance=0.5", bad_distance),
    ("placed x mini between pump road 500", bad_distance),
    ("placed pump mini at road", "the name pump is taken"),
    ("placed pump2 mini at road", "the name pump2 is taken"),
    ("placed top mini at road", "the name top is taken"),
    ("placed low mini at road", "the name low is taken"),
    ("hose road low 1 100 200", "the name low is taken"),
    ("hose low b 1 100 200", "no earlier hose ends at low"),
  )
  expect complaint("{two_stretches}placed low mini between road top distance=7\n{line}")
    == "line 6: {reason}"
}

test "two pumps can't be in one place" {
  place = each("beside pump", "at pump", "at road", "between road top distance=7")
  expect complaint("{two_stretches}placed a mini {place}\nplaced b engine {place}")
    == "line 6: a is already in that place"
}

test "a placed line comes after its place's hose, and a pump can't be at a nozzle" {
  (hose, pump) = ("hose pump a 1 100 0\n", "placed x mini at a\n")
  nozzle = "nozzle a tip-10 {each("open", "shut")}\n"
  expect complaint("PLAN 7 mini\n{pump}{hose}{nozzle}") == "line 2: no earlier hose ends at a"
  expect complaint("PLAN 7 mini\n{hose}{pump}{nozzle}") == "x is at the nozzle at a"
  expect complaint("PLAN 7 mini\n{hose}{nozzle}{pump}") == "x is at the nozzle at a"
}

test "a request may have eight placed pumps, but not nine" {
  var packet = chain(200, 1)
  for point in 1..=8 { packet.add("placed p{point} mini at {point}\n") }
  expect complaint(packet) is none
  expect complaint(packet + "placed twin mini beside pump") == "line 211: over 8 placed pumps"
}

test "a gauge line may come anywhere after the first line" {
  (step, position) = (each(1, 10, 50), each(1..=4))
  var lines = two_stretches.lines().map(line => "{line}")
  lines.insert(position, "gauge {step}")
  expect parse(lines.join("\n")).gauge == step
}

expect parse(two_stretches).gauge is none

test "a bad gauge line is refused by its number" {
  bad_step = "a gauge's step is 1 to 50 whole psi"
  (line, reason) = each(
    ("gauge 0", bad_step),
    ("gauge 51", bad_step),
    ("gauge -5", bad_step),
    ("gauge 2.5", bad_step),
    ("gauge ten", bad_step),
    ("gauge 99999999999999999999", bad_step),
    ("gauge", "expected gauge STEP"),
    ("gauge 10 psi", "expected gauge STEP"),
    ("gage 10", "expected hose, nozzle, placed or gauge"),
  )
  expect complaint("{two_stretches}{line}") == "line 5: {reason}"
}

test "a second gauge line is refused, even if it says the same" {
  expect complaint("{two_stretches}gauge {each(1, 10)}\ngauge 10")
    == "line 6: there's already a gauge line"
}
