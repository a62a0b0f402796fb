// nozzle --listen HOST:PORT --tables FILE
//
// A UDP server that works out the pump setting for a branching hose line. Each request is one
// datagram, and so is its reply. It keeps nothing about a request, so a handheld that hears no
// reply can simply ask again.

import cli
import cores
import io
import net
import serving
import settings
import tasks
import server/rate
import ./answer { answer }
import ./tables { Tables }

// The most that UDP can carry, so that no request is dropped for its size without a word.
const max_datagram_size = 65_535

// The bytes that one address may send. This bounds the work that it can cause, and the replies that
// a forger can aim at it. It's generous, since a radio gateway may speak for every handheld.
const request_bytes = rate.Rate { name: "request bytes", n: 16_384, per: 1s, burst: 131_072 }

// A smaller datagram is charged as this many bytes.
const min_charge = 256

data Options is cli.Cli {
  listen: net.Address,  // where the handhelds send their requests
  tables: cli.File,     // the agency's tables, in JSON
}

data Datagram { sender: net.Peer, bytes: List<u8> }

fn next_datagram(socket: net.Socket) -> tasks.Next<Datagram> {
  var bytes = List<u8>()
  match Udp.receive(socket, edit bytes, max_datagram_size) {
    :ok(_, sender) => :ok(Datagram { sender, bytes })
    :refused | :timed_out => :not_yet
    :closed | :canceled | :malformed => :done
  }
}

fn handle_datagram(socket: net.Socket, tables: Tables, datagram: Datagram) {
  sender = datagram.sender.endpoint() else panic("a UDP sender has an address")
  charge = max(datagram.bytes.size, min_charge)
  if not rate.spend(request_bytes, "{sender.address}", charge) { return }

  // Searching for a second pump's place can be slow, so it's kept off the core that receives.
  some(some(reply)) = cores.compute(() => answer(tables, datagram.bytes)) else return

  // A reply that can't be sent is like one that the radio lost: the handheld asks again.
  _ = Udp.reply(socket, datagram.sender, reply)
}

// Each datagram has a task of its own, so a panic costs only that one its reply. Returns true if
// it was told to stop, and false if the socket failed.
fn serve(socket: net.Socket, tables: Tables) -> Bool {
  tasks.workers<Datagram>(
    limits: tasks.request_limits,
    () => next_datagram(socket),
    datagram => handle_datagram(socket, tables, datagram),
  )
  tasks.is_canceled()
}

// The exit code is 2 for a bad option or bad tables, and 1 for any other failure.
fn main() -> u8 {
  options = cli.read<Options>("nozzle")
  tables = settings.json_file<Tables>(options.tables.path())
  _serving = serving.begin()
  socket = net.listen_udp(options.listen.host, options.listen.port)
  Console.line("listening on {options.listen}")
  was_stopped = tasks.cancel_when(() => serve(socket, tables), () => { _ = Signal.wait_for_term() })
  if was_stopped { 0 } else { io.report(1, "nozzle: the socket failed") }
}
