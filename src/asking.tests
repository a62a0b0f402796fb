// Asks the server about a made-up hill, and reads the reply as a crew would, from its text alone.
import json
import ./answer { answer }
import ./hills { Extra, Hill, Place }
import ./tables { Tables }

pub data Reply { lines: List<Text> }

pub fn ask(hill: Hill) -> Reply {
  tables = json.decode<Tables>(hill.kit.json())
  text = answer(tables, hill.packet()) else panic("a request gets a reply")
  Reply { lines: text.lines().map(line => "{line}") }
}

pub fn Reply.line(self, start: Str) -> Text {
  @lines.first_where(line => line.starts_with("{start} ")) else panic("a line is missing")
}

pub fn field(line: Str, key: Str) -> Int {
  for word in line.words() {
    if word.strip_prefix("{key}=")?.to_int() is some(value) { return value }
  }

  panic("a field is missing")
}

fn point_named(word: Str) -> Int {
  if word == "pump" { 0 } else { word.to_int() else panic("no such point") }
}

// Where the spare is sent. None if it isn't.
pub fn Reply.place(self) -> Place? {
  if @lines[0] != "SECOND-PUMP 1" { return none }
  line = @line("place")
  match line.words().list() {
    [_, "beside", "pump"] => :beside
    [_, "at", point] => :at(point_named(point))
    [_, "between", _, end, _, _] => :along(point_named(end), field(line, "distance"))
    else => panic("no such place")
  }
}

// The hill once the crew has done as the reply says.
pub fn Reply.carried_out(self, hill: Hill) -> Hill {
  if @place() is some(place) { hill.with_spare(place) } else { hill }
}

pub fn Reply.line_of(self, extra: Extra) -> Text {
  @line(if extra.name == "pump2" { "pump2" } else { "placed {extra.name}" })
}

// The setting of the first pump, or of the one beside it if the first has no flow.
pub fn Reply.setting_at_water(self, hill: Hill) -> Int {
  first = @line("pump")
  if field(first, "gpm") > 0 { return field(first, "set") }
  field(@line_of(hill.extra_at(:beside) else panic("some pump draws the water")), "set")
}
