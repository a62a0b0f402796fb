// Whole requests and their replies, with the sample tables.
import ./samples { sample_tables }

fn reply_to(lines: [Str]) -> List<Text> {
  text = answer(sample_tables(), lines.join("\n")) else panic("a request gets a reply")
  text.lines().map(line => "{line}")
}

test "all the equipment that the tables lack is named once, even if it wouldn't be used" {
  expect reply_to([
    "PLAN 7 portable steam",
    "hose pump wye 1.75 500 0",
    "hose wye a 1.75 100 0",
    "hose wye b 3 100 0",
    "nozzle a tip-10 open",
    "nozzle b foam shut",
  ]) == ["UNKNOWN 7", "pump steam", "hose 1.75", "hose 3", "nozzle foam"]
}

test "a name that's nearly right isn't guessed at" {
  expect reply_to(["PLAN 7 Mini", "hose pump a 1.50 100 0", "nozzle a tip-1 open"])
    == ["UNKNOWN 7", "pump Mini", "hose 1.50", "nozzle tip-1"]
}
