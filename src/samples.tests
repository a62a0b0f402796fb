// What the tests of several modules share.
import json
import ./answer { answer }
import ./equipment
import ./flow { Flow }
import ./layout { Layout, Placed }
import ./request
import ./tables { Tables }

pub const tables_json: Str = embed "../sample-tables.json"

pub fn sample_tables() -> Tables {
  json.decode_strict<Tables>(tables_json) catch _ { panic("the sample tables are valid") }
}

pub fn layout_of(lines: [Str]) -> Layout {
  equipment.equip(sample_tables(), request.parse(lines.join("\n"))) catch _ {
    panic("a test's layout is valid")
  }
}

pub fn placed(name: Str, model: Str) -> Frozen<Placed> {
  Frozen.of(Placed { name, model: sample_tables().pumps.get(model) else panic("no such pump") })
}

pub fn flow_of(lines: [Str]) -> Flow {
  Flow.through(layout_of(lines)) catch _ { panic("a test's flows are within the tables") }
}

pub fn reply_to(lines: [Str]) -> List<Text> {
  text = answer(sample_tables(), lines.join("\n")) else panic("a request gets a reply")
  text.lines().map(line => "{line}")
}
