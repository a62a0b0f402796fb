// What the tests of several modules share.
import json
import ./tables { Tables }

pub const tables_json: Str = embed "../sample-tables.json"

pub fn sample_tables() -> Tables {
  json.decode_strict<Tables>(tables_json) catch _ { panic("the sample tables are valid") }
}
