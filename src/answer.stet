// Turns a request's packet into its reply.
import ./advice { advise }
import ./equipment
import ./reply
import ./request
import ./tables { Tables }

// Returns none for a packet that isn't a request. Two servers that answered each other's replies
// would never stop.
pub fn answer(tables: Tables, packet: [u8]) -> Text? {
  id = try request.reply_id(packet)
  asked = request.parse(packet) catch problem { return reply.invalid(id, problem) }
  layout = equipment.equip(tables, asked) catch names { return reply.unknown(id, names) }
  reply.advised(id, asked, advise(layout))
}
