// Turns a request's packet into its reply.
import ./tables { Tables }

// Returns none for a packet that isn't a request. Two servers that answered each other's replies
// would never stop.
pub fn answer(tables: Tables, packet: [u8]) -> Text? {
  text = packet.utf8_lossy()
  ["PLAN", id, pump, ..] = text.words().list()[..] else return none
  if not tables.pumps.has(pump) { return "UNKNOWN {id}\npump {pump}\n" }
  "INVALID {id}\nlayouts aren't read yet\n"
}
