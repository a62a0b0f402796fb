// Writes the replies. Each begins with a verdict and the request's id.
import ./equipment { Unknown }
import ./request { Invalid }

pub fn invalid(id: Str, problem: Invalid) -> Text { "INVALID {id}\n{problem.reason}\n" }

pub fn unknown(id: Str, names: Unknown) -> Text {
  var text = "UNKNOWN {id}\n"
  for name in names.pumps { text.add("pump {name}\n") }
  for name in names.hoses { text.add("hose {name}\n") }
  for name in names.nozzles { text.add("nozzle {name}\n") }
  text
}
