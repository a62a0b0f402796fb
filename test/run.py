#!/usr/bin/env python3
"""Tries the built server over real sockets. PROGRAM is its path, and PORT is a free port."""
import os
import pathlib
import socket
import subprocess

PORT = int(os.environ["PORT"])
SAMPLE_TABLES = pathlib.Path(__file__).resolve().parent.parent / "sample-tables.json"


def command(tables):
    return [os.environ["PROGRAM"], "--listen", f"127.0.0.1:{PORT}", "--tables", tables]


def ask(packet):
    with socket.socket(socket.AF_INET, socket.SOCK_DGRAM) as handheld:
        handheld.settimeout(20)
        handheld.sendto(packet.encode(), ("127.0.0.1", PORT))
        return handheld.recv(65535).decode()


def check_bad_tables():
    pathlib.Path("twice.json").write_text(SAMPLE_TABLES.read_text().replace("tip-30", "tip-10"))
    for tables in ["twice.json", "missing.json"]:
        run = subprocess.run(command(tables), capture_output=True, text=True, timeout=20)
        assert run.returncode == 2 and tables in run.stderr, run


def check_requests():
    assert ask("PLAN 7 mini".ljust(65507)) == "INVALID 7\nthe packet is over 8192 bytes\n"


check_bad_tables()
with subprocess.Popen(command(SAMPLE_TABLES), stdout=subprocess.PIPE, text=True) as server:
    try:
        assert server.stdout.readline() == f"listening on 127.0.0.1:{PORT}\n"
        check_requests()
        server.terminate()
        assert server.wait(timeout=20) == 0
    finally:
        server.kill()
