// Turns a request's packet into its reply.
import ./advice { advise }
import ./equipment
import ./reply
import ./request
import ./tables { Tables }

// Returns none for a packet that isn't a request. Two servers that answered each other's replies
// would never stop.
pub fn answer(tables: Tables, packet: [u8]) -> Text? {
  claim (result is none) == (request.reply_id(packet) is none)

  // A request that can be read gets the advice on its own layout, or the names that are missing.
  claim if request.reply_id(packet) is some(id) and request.parse(packet) returns asked {
    if equipment.equip(tables, asked) returns layout {
      result == reply.advised(id, asked, advise(layout).for_gauge(asked.gauge))
    }
  }

  claim if request.reply_id(packet) is some(id) and request.parse(packet) returns asked {
    if equipment.equip(tables, asked) fails names { result == reply.unknown(id, names) }
  }

  claim if request.reply_id(packet) is some(id) and request.parse(packet) fails problem {
    result == reply.invalid(id, problem)
  }

  id = try request.reply_id(packet)
  asked = request.parse(packet) catch problem { return reply.invalid(id, problem) }
  layout = equipment.equip(tables, asked) catch names { return reply.unknown(id, names) }
  reply.advised(id, asked, advise(layout).for_gauge(asked.gauge))
}
