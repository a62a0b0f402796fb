// A lay that grows, and keeps the pumps that are in place, with the sample tables.
import ./samples { reply_to }

test "a pump that's in place stays there when the line grows" {
  expect reply_to([
    "PLAN 1 portable",
    "hose pump top 1 3300 825",
    "nozzle top tip-10 open",
    "placed bench portable between pump top distance=1600",
  ])
    == [
      "APPROVED 1",
      "pump portable set=234 gpm=10 reserve=101",
      "placed bench portable set=277 gpm=10 reserve=78",
      "weakest top",
      "hose pump bench gpm=10 friction=40 peak=234",
      "hose bench top gpm=10 friction=43 peak=277",
      "nozzle top gpm=10 psi=50 gate=0",
    ]
}

// Each 100 feet costs 13.35 psi, so a pump is needed every 2,000 feet.
fn long_climb(pumps: Int) -> List<Text> {
  feet = 2000 * (pumps + 2)
  var lines: List<Text> = [
    "PLAN 7 portable",
    "hose pump top 1 {feet - 400} {(feet - 400) / 4}",
    "nozzle top tip-10 open",
  ]
  for at in 1..=pumps {
    lines.push("placed p{at} portable between pump top distance={2000 * at}")
  }

  reply_to(lines.map(line => line[..]))
}

test "with seven pumps placed an eighth is proposed, but with eight nothing is" {
  expect long_climb(7).has("place between pump top distance=15900 height=3975")
  expect long_climb(8)[0] == "REFUSED 7"
}

test "README.md's lay grows to three pumps" {
  lay: List<Str> = [
    "PLAN 8 portable",
    "hose pump top 1 4800 1200",
    "nozzle top tip-10 open",
    "placed bench portable between pump top distance=1600",
  ]
  expect reply_to(lay)[..5] == [
    "SECOND-PUMP 8",
    "pump portable set=234 gpm=10 reserve=101",
    "placed bench portable set=247 gpm=10 reserve=108",
    "pump2 portable set=251 gpm=10 reserve=104",
    "place between pump top distance=3300 height=825",
  ]
  expect reply_to(lay + ["placed ledge portable between pump top distance=3300"]) == [
    "APPROVED 8",
    "pump portable set=234 gpm=10 reserve=101",
    "placed bench portable set=247 gpm=10 reserve=108",
    "placed ledge portable set=251 gpm=10 reserve=104",
    "weakest top",
    "hose pump bench gpm=10 friction=40 peak=234",
    "hose bench ledge gpm=10 friction=43 peak=247",
    "hose ledge top gpm=10 friction=38 peak=251",
    "nozzle top gpm=10 psi=50 gate=0",
  ]
}
