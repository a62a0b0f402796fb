// Whole requests with a gauge line and their replies, mostly with the sample tables.
import ./asking { ask, field }
import ./draws { Draw, climbs, real_size }
import ./samples { reply_to }

fn first_lay(second_line: Str) -> List<Text> {
  reply_to([
    "PLAN 1 portable",
    second_line,
    "hose pump wye 1.5 1000 150",
    "hose wye ridge 1 300 220",
    "hose wye flank 1 200 120",
    "nozzle ridge tip-10 open",
    "nozzle flank fog-20 open",
  ])
}

test "a setting is rounded up, and the other figures follow it" {
  expect first_lay("gauge 10") == [
    "APPROVED 1",
    "pump portable set=210 gpm=30 reserve=70",
    "weakest flank",
    "hose pump wye gpm=30 friction=32 peak=210",
    "hose wye ridge gpm=10 friction=8 peak=145",
    "hose wye flank gpm=20 friction=20 peak=158",
    "nozzle ridge gpm=10 psi=75 gate=25",
    "nozzle flank gpm=20 psi=105 gate=5",
  ]
}

test "a setting that's already on a mark stays" {
  expect first_lay("gauge {each(1, 5)}") == first_lay("")
}

test "both of a proposal's settings are rounded" {
  expect reply_to([
    "PLAN 2 portable",
    "hose pump top 1 3000 750",
    "nozzle top tip-10 open",
    "gauge 10",
  ])
    == [
      "SECOND-PUMP 2",
      "pump portable set=240 gpm=10 reserve=95",
      "pump2 portable set=240 gpm=10 reserve=121",
      "place between pump top distance=1600 height=400",
      "weakest top",
      "hose pump pump2 gpm=10 friction=40 peak=240",
      "hose pump2 top gpm=10 friction=35 peak=240",
      "nozzle top gpm=10 psi=53 gate=3",
    ]
}

test "each placed pump's setting is rounded for a gauge" {
  expect reply_to([
    "PLAN 3 portable",
    "gauge 10",
    "hose pump top 1 4800 1200",
    "nozzle top tip-10 open",
    "placed bench portable between pump top distance=1600",
    "placed ledge portable between pump top distance=3300",
  ])
    == [
      "APPROVED 3",
      "pump portable set=240 gpm=10 reserve=95",
      "placed bench portable set=250 gpm=10 reserve=111",
      "placed ledge portable set=260 gpm=10 reserve=98",
      "weakest top",
      "hose pump bench gpm=10 friction=40 peak=240",
      "hose bench ledge gpm=10 friction=43 peak=250",
      "hose ledge top gpm=10 friction=38 peak=260",
      "nozzle top gpm=10 psi=59 gate=9",
    ]
}

test "two pumps side by side are rounded together" {
  expect reply_to([
    "PLAN 4 portable",
    "gauge 10",
    "hose pump top 2.5 1000 200",
    "nozzle top fog-60 open",
    "placed twin portable beside pump",
  ])
    == [
      "APPROVED 4",
      "pump portable set=200 gpm=30 reserve=80",
      "placed twin portable set=200 gpm=30 reserve=80",
      "weakest top",
      "hose pump top gpm=60 friction=8 peak=200",
      "nozzle top gpm=60 psi=105 gate=5",
    ]
}

test "an idle pump beside the first stays at 0" {
  reply = reply_to([
    "PLAN 4 portable",
    "gauge 10",
    "hose pump top 2.5 1000 200",
    "nozzle top tip-10 open",
    "placed twin mini beside pump",
  ])
  expect reply[..3] == [
    "APPROVED 4",
    "pump portable set=150 gpm=10 reserve=185",
    "placed twin mini set=0 gpm=0 reserve=120",
  ]
}

test "a pump keeps its rounded setting, even if more than that now reaches it" {
  expect reply_to([
    "PLAN 5 portable",
    "gauge 25",
    "hose pump wye 1.5 500 50",
    "hose wye flank 1 200 100",
    "hose wye ridge 1 400 250",
    "nozzle flank fog-20 open",
    "nozzle ridge tip-10 open",
    "placed knob mini between wye ridge distance=200",
  ])
    == [
      "APPROVED 5",
      "pump portable set=200 gpm=30 reserve=80",
      "placed knob mini set=100 gpm=10 reserve=110",
      "weakest ridge",
      "hose pump wye gpm=30 friction=16 peak=200",
      "hose wye flank gpm=20 friction=20 peak=179",
      "hose wye knob gpm=10 friction=5 peak=179",
      "hose knob ridge gpm=10 friction=5 peak=135",
      "nozzle flank gpm=20 psi=120 gate=20",
      "nozzle ridge gpm=10 psi=65 gate=15",
    ]
}

test "a refusal isn't rounded" {
  expect reply_to([
    "PLAN 6 portable",
    "gauge 10",
    "hose pump top 1.5 5000 1200",
    "nozzle top fog-20 open",
  ])
    == [
      "REFUSED 6",
      "pump-short portable gpm=20 needs=691 gives=310",
      "hose-bursts pump top peak=691 rated=300",
    ]
}

// The reply's lines about the pumps' settings.
fn settings_for(lines: [Str]) -> List<Text> {
  reply_to(lines).filter(line => line.contains(" set="))
}

test "a pump isn't rounded past its table, but may reach it" {
  (step, line) = each(
    (22, "pump mini set=110 gpm=10 reserve=0"),
    (37, "pump mini set=94 gpm=10 reserve=16 do-not-round"),
    (40, "pump mini set=94 gpm=10 reserve=16 do-not-round"),
  )
  lay = "hose pump top 0.75 400 0\nnozzle top tip-10 open"
  expect settings_for(["PLAN 1 mini", "gauge {step}", lay]) == [line]
}

test "a pump isn't rounded past a hose's rating, but may reach it" {
  // The nozzle needs 192 psi at the pump. Downhill, the hose bears 4.34 more once it's shut.
  (stretch, line) = each(
    ("1290 0", "pump portable set=200 gpm=10 reserve=135"),
    ("1330 -10", "pump portable set=192 gpm=10 reserve=143 do-not-round"),
  )
  lay = "hose pump top 0.75 {stretch}\nnozzle top tip-10 open"
  expect settings_for(["PLAN 1 portable", "gauge 10", lay]) == [line]
}

test "one pump that can't be rounded doesn't stop the others, before it or beyond it" {
  // They're at 234, 199 and 211 with no gauge line, and the thin hose is rated for 200.
  expect settings_for([
    "PLAN 1 portable",
    "gauge 35",
    "hose pump a 1 1600 400",
    "hose a b 0.75 600 660",
    "hose b top 1 1200 960",
    "nozzle top tip-10 open",
    "placed low portable at a",
    "placed high portable at b",
  ])
    == [
      "pump portable set=245 gpm=10 reserve=90",
      "placed low portable set=199 gpm=10 reserve=167 do-not-round",
      "placed high portable set=245 gpm=10 reserve=110",
    ]
}

test "a pump may reach its mark only because the one before it was rounded" {
  // They're at 76 and 128 with no gauge line. From the 51 that then arrives, 168 is out of reach.
  expect settings_for([
    "PLAN 1 mini",
    "gauge 42",
    "hose pump a 1 1000 0",
    "hose a top 1 3100 0",
    "nozzle top tip-10 open",
    "placed low mini at a",
  ]) == ["pump mini set=84 gpm=10 reserve=26", "placed low mini set=168 gpm=10 reserve=1"]
}

test "neither of two pumps side by side is rounded, if one of them can't be" {
  // At 115, the portable would have 1 psi to spare, and the mini would be 3 short.
  expect settings_for([
    "PLAN 1 portable",
    "gauge 23",
    "hose pump a 2.5 100 0",
    "hose pump b 2.5 100 0",
    "nozzle a fog-60 open",
    "nozzle b fog-20 open",
    "placed twin mini beside pump",
  ])
    == [
      "pump portable set=101 gpm=72 reserve=15 do-not-round",
      "placed twin mini set=101 gpm=8 reserve=11 do-not-round",
    ]
}

// At 200 the hose would bear 207 psi, against a rating of 200.
test "a setting that's between the gauge's marks says that it mustn't be rounded" {
  (gauge, ending) = each(("gauge 10", " do-not-round"), ("gauge 2", ""), ("gauge 1", ""), ("", ""))
  expect reply_to([
    "PLAN 1 portable",
    gauge,
    "hose pump top 0.75 1350 -15",
    "nozzle top tip-10 open",
  ])
    == [
      "APPROVED 1",
      "pump portable set=192 gpm=10 reserve=143{ending}",
      "weakest top",
      "hose pump top gpm=10 friction=149 peak=199",
      "nozzle top gpm=10 psi=50 gate=0",
    ]
}

test "only the pump that's between marks says do-not-round" {
  expect reply_to([
    "PLAN 2 portable",
    "gauge 40",
    "hose pump top 1 3500 875",
    "nozzle top tip-10 open",
    "placed bench portable between pump top distance=1700",
  ])
    == [
      "APPROVED 2",
      "pump portable set=280 gpm=10 reserve=55",
      "placed bench portable set=291 gpm=10 reserve=97 do-not-round",
      "weakest top",
      "hose pump bench gpm=10 friction=43 peak=280",
      "hose bench top gpm=10 friction=45 peak=291",
      "nozzle top gpm=10 psi=50 gate=0",
    ]
}

test "a pump that takes all of the flow says do-not-round, and the stopped one beside it doesn't" {
  expect reply_to([
    "PLAN 4 mini",
    "gauge 10",
    "hose pump top 0.75 1350 -15",
    "nozzle top tip-10 open",
    "placed big engine beside pump",
  ])
    == [
      "APPROVED 4",
      "pump mini set=0 gpm=0 reserve=120",
      "placed big engine set=192 gpm=10 reserve=203 do-not-round",
      "weakest top",
      "hose pump top gpm=10 friction=149 peak=199",
      "nozzle top gpm=10 psi=50 gate=0",
    ]
}

// At 240 it would have to add 110.91 psi, and its table gives 110.
test "a spare that can't be rounded says do-not-round" {
  expect reply_to([
    "PLAN 5 portable mini",
    "gauge 20",
    "hose pump top 1 1000 730",
    "nozzle top tip-10 open",
  ])
    == [
      "SECOND-PUMP 5",
      "pump portable set=300 gpm=10 reserve=35",
      "pump2 mini set=221 gpm=10 reserve=18 do-not-round",
      "place between pump top distance=500 height=365",
      "weakest top",
      "hose pump pump2 gpm=10 friction=13 peak=300",
      "hose pump2 top gpm=10 friction=13 peak=221",
      "nozzle top gpm=10 psi=50 gate=0",
    ]
}

test "on any hill, each setting is on a mark or says do-not-round, and never both" {
  set_time_limit(120s)
  draw = Draw { ..climbs(seed: 20, count: 5000), scale: real_size }
  var warned = Map<Text, Int>()
  draw.for_each((rng, index, drawn) => {
    hill = if index % 5 > 0 { drawn.with_gauge(edit rng, 50) } else { drawn }
    for line in ask(hill).lines {
      if line.contains(" set=") and hill.gauge is some(step) and field(line, "set") % step != 0 {
        expect line.ends_with(" do-not-round")
        warned.increment(line.cut(' ').0)
      } else {
        expect not line.contains("do-not-round")
      }
    }
  })

  expect warned.keys().sorted() == ["placed", "pump", "pump2"]
  expect warned.all((_, count) => count >= 20)
}
