// What the tests of several modules share.
import json
import ./equipment
import ./layout { Layout }
import ./request
import ./tables { Tables }

pub const tables_json: Str = embed "../sample-tables.json"

pub fn sample_tables() -> Tables {
  json.decode_strict<Tables>(tables_json) catch _ { panic("the sample tables are valid") }
}

pub fn layout_of(lines: [Str]) -> Layout {
  equipment.equip(sample_tables(), request.parse(lines.join("\n"))) catch _ {
    panic("a test's layout is valid")
  }
}
