// These tests run the real main on a simulated network and clock.
import server/scenarios { checkpoint, send_sigterm, udp_connect_to, wait, write_bytes }
import ./samples { tables_json }

with scenarios

fn with_server(scenario: fn()) {
  scenarios.run(
    main,
    settings: ["--listen", "127.0.0.1:8090", "--tables", "tables.json"],
    files: [("tables.json", tables_json)],
    scenario,
  )
}

// Sends one datagram from the named handheld, and returns the reply, or "" if none comes.
fn ask(handheld: Str, packet: [u8]) -> Text {
  udp_connect_to(handheld, 8090)
  write_bytes(handheld, packet, 1s).bytes().utf8_lossy()
}

fn level_lay(id: Int, length: Int) -> Text {
  "PLAN {id} portable\nhose pump a 1 {length} 0\nnozzle a tip-10 open\n"
}

test "a layout is approved, and asking again gets the same reply" {
  with_server(() => {
    approval = """
      APPROVED 7
      pump portable set=60 gpm=10 reserve=275
      weakest a
      hose pump a gpm=10 friction=10 peak=60
      nozzle a gpm=10 psi=50 gate=0

      """
    for _ in 0..2 { expect ask("ann", level_lay(7, 400)) == approval }
  })
}

test "handhelds that ask at once each get their own setting" {
  with_server(() => {
    replies = simulate(
      only: [],
      () => tasks.map_index(3, i => ask("crew-{i}", level_lay(i, 400 * (i + 1)))),
    )
    for i, reply in replies {
      expect reply.starts_with("APPROVED {i}\npump portable set={60 + 10 * i} ")
    }
  })
}

test "an address that sends too much is ignored, until it slows down" {
  with_server(() => {
    large = level_lay(7, 400).pad_end(50_000)
    expect ask("ann", large) != "" and ask("ann", large) != ""
    expect ask("ann", large) == ""
    wait(3s)
    expect ask("ann", large) != ""
  })
}

test "an address can't get more by changing its port" {
  with_server(() => {
    large = level_lay(7, 400).pad_end(50_000)
    expect ask("port-1", large) != "" and ask("port-2", large) != ""
    expect ask("port-3", large) == ""
  })
}

// 300 of them leave 54,272 bytes of the burst, and about 1,000 more come back meanwhile.
test "a tiny packet counts as 256 bytes" {
  (size, is_answered) = each((54_000, true), (57_000, false))
  with_server(() => {
    expect tasks.map_index(300, i => ask("port-{i}", "PLAN")).all(reply => reply != "")
    expect (ask("ann", level_lay(7, 400).pad_end(size)) != "") == is_answered
  })
}

test "a pump that isn't in the tables is named" {
  with_server(() => {
    expect ask("ann", "PLAN 7 steam\nhose pump a 1 100 0\nnozzle a tip-10 open")
      == "UNKNOWN 7\npump steam\n"
  })
}

test "a request that can't be read is told why, however large it is" {
  with_server(() => {
    expect ask("ann", "PLAN 7 mini\nvalve")
      == "INVALID 7\nline 2: expected hose, nozzle, placed or gauge\n"
    expect ask("ann", "PLAN 8 mini".pad_end(9000)) == "INVALID 8\nthe packet is over 8192 bytes\n"
  })
}

test "a datagram that isn't a request gets no reply" {
  with_server(() => {
    expect ask("ann", "UNKNOWN 7\npump steam\n") == ""
    expect ask("ann", [0, 1, 255]) == ""
  })
}

test "the server stops at once when it's told to" {
  with_server(() => {
    since = checkpoint()
    send_sigterm()
    expect since.exit_codes() == [0] and checkpoint().at - since.at < 1000
  })
}
