// Turns a request's packet into its reply.
import ./request
import ./tables { Tables }

// Returns none for a packet that isn't a request. Two servers that answered each other's replies
// would never stop.
pub fn answer(tables: Tables, packet: [u8]) -> Text? {
  id = try request.reply_id(packet)
  asked = request.parse(packet) catch e { return "INVALID {id}\n{e.reason}\n" }
  if not tables.pumps.has(asked.pump) { return "UNKNOWN {id}\npump {asked.pump}\n" }
  "REFUSED {id}\n"
}
