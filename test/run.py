#!/usr/bin/env python3
"""Tries the built server over real sockets. PROGRAM is its path, and PORT is a free port."""
import os
import pathlib
import select
import socket
import subprocess
import time

PORT = int(os.environ["PORT"])
SAMPLE_TABLES = pathlib.Path(__file__).resolve().parent.parent / "sample-tables.json"


def command(tables):
    return [os.environ["PROGRAM"], "--listen", f"127.0.0.1:{PORT}", "--tables", tables]


def send(packet, address="127.0.0.1"):
    handheld = socket.socket(socket.AF_INET, socket.SOCK_DGRAM)
    handheld.bind((address, 0))
    handheld.settimeout(30)
    handheld.sendto(packet.encode(), ("127.0.0.1", PORT))
    return handheld


def receive(handheld):
    with handheld:
        return handheld.recv(65535).decode()


def ask(packet, address="127.0.0.1"):
    return receive(send(packet, address))


def ask_within_a_second(packet, address="127.0.0.1"):
    start = time.monotonic()
    reply = ask(packet, address)
    assert time.monotonic() - start < 1
    return reply


def long_line(stretches, rise, prefix="p"):
    """Hose lines for a chain of 500-foot stretches. 200 of them are all that a request may have.

    The first is level, and each of the others climbs `rise` feet."""
    points = ["pump"] + [f"{prefix}{number}" for number in range(1, stretches + 1)]
    return [f"hose {points[i]} {points[i + 1]} 2.5 500 {int(i * rise)}" for i in range(stretches)]


def full_packet(lines):
    """A request with these lines, padded to the 8192 bytes that are allowed."""
    return "\n".join(["PLAN large portable"] + lines).ljust(8192)


def gentle_climb():
    """All the hose flows, and it takes two pumps. Long names fill most of the packet."""
    return long_line(200, rise=0.25, prefix="point-") + ["nozzle point-200 mop-5 open"]


def steep_climb(placed):
    """All the hose flows, and it takes nine pumps, with some of them in place."""
    lines = long_line(200, rise=19) + ["nozzle p200 mop-5 open"]
    for at in range(22, 22 * placed + 1, 22):
        lines += [f"placed x{at} portable between p{at} p{at + 1} distance=7"]
    return lines


def check_largest_with_pumps():
    """With seven placed, every coupling is tried for one more. Eight will do."""
    for placed, verdict in [(7, "SECOND-PUMP"), (8, "APPROVED")]:
        reply = ask_within_a_second(full_packet(steep_climb(placed)))
        assert reply.startswith(f"{verdict} large\n"), reply


def check_largest_shut_branch():
    """Nearly all the hose is on a shut branch, which needs a valve halfway up."""
    camp = ["hose pump camp 2.5 500 0", "nozzle camp mop-5 open"]
    branch = long_line(199, rise=5) + ["nozzle p199 mop-5 shut"]
    reply = ask_within_a_second(full_packet(camp + branch), "127.0.0.5")
    assert reply.startswith("SECOND-PUMP large\n") and "\nplace at p100\n" in reply, reply


def check_largest_with_gauge():
    """All nine settings are rounded, whether the ninth pump is proposed or placed."""
    for placed in [7, 8]:
        # The other checks use up 127.0.0.1's allowance.
        reply = ask_within_a_second(full_packet(steep_climb(placed) + ["gauge 10"]), "127.0.0.4")
        settings = [int(word[4:]) for word in reply.split() if word.startswith("set=")]
        assert len(settings) == 9 and all(setting % 10 == 0 for setting in settings), reply


def check_bad_tables():
    pathlib.Path("twice.json").write_text(SAMPLE_TABLES.read_text().replace("tip-30", "tip-10"))
    for tables in ["twice.json", "missing.json"]:
        run = subprocess.run(command(tables), capture_output=True, text=True, timeout=20)
        assert run.returncode == 2 and tables in run.stderr, run


def check_requests():
    assert ask("PLAN 7 mini".ljust(65507)) == "INVALID 7\nthe packet is over 8192 bytes\n"

    # Many crews ask at once, while the server searches the largest layouts.
    searches = [send(full_packet(gentle_climb())) for _ in range(4)]
    crews = [send(f"PLAN {i} mini\nhose pump a 1 400 0\nnozzle a tip-10 open") for i in range(50)]
    for i, crew in enumerate(crews):
        assert receive(crew).startswith(f"APPROVED {i}\npump mini set=60 ")
    for search in searches:
        reply = receive(search)
        assert reply.startswith("SECOND-PUMP large\n") and reply.count("\nhose ") == 201, reply


def is_ignored(packet, address):
    with send(packet, address) as handheld:
        return not select.select([handheld], [], [], 1)[0]


def check_flood():
    """An address that has used up its allowance takes nothing from another's."""
    large = "PLAN 7 mini".ljust(65507)
    assert any(is_ignored(large, "127.0.0.2") for _ in range(20))
    assert ask(large, "127.0.0.3").startswith("INVALID 7\n")


check_bad_tables()
with subprocess.Popen(command(SAMPLE_TABLES), stdout=subprocess.PIPE, text=True) as server:
    try:
        assert server.stdout.readline() == f"listening on 127.0.0.1:{PORT}\n"
        check_largest_with_pumps()
        check_largest_shut_branch()
        check_largest_with_gauge()
        check_requests()
        check_flood()
        server.terminate()
        assert server.wait(timeout=20) == 0
    finally:
        server.kill()
