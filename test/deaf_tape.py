#!/usr/bin/env python3
"""Plays tapes that close without reading their replies, since what that loses depends on the real
network stack. PROGRAM is the server, and PORT is the first of two free ports."""
import os
import re
import socket
import subprocess
import time
from pathlib import Path

COUNT = 20_000
TAPE_PORT = int(os.environ["PORT"])
QUERY_PORT = TAPE_PORT + 1
MATRIX_FILE = Path(__file__).resolve().parent.parent / "matrix.csv"
LOG = Path("server.log")


def connect(port):
    return socket.create_connection(("127.0.0.1", port), timeout=60)


def ask(port, text):
    with connect(port) as connection:
        connection.sendall(text.encode())
        return connection.makefile().readline()


def volume(symbol):
    return int(ask(QUERY_PORT, f"GET {symbol}\n").split("volume=")[1])


def prints(symbol, start, end):
    return "".join(f"PRINT {seq} {symbol} 10 1 in\n" for seq in range(start, end))


def wait_for(find):
    deadline = time.monotonic() + 60
    while not (found := find()):
        assert time.monotonic() < deadline, LOG.read_text()
        time.sleep(0.05)
    return found


def refusal_in_a_burst_loses_nothing():
    with connect(TAPE_PORT) as tape:
        tape.sendall(f"CANCEL 25000 25000\n{prints('A', 25_001, 25_001 + COUNT)}".encode())
    wait_for(lambda: volume("A") == COUNT)
    assert "cut off" not in LOG.read_text()


def refusal_before_a_pause_loses_nothing():
    with connect(TAPE_PORT) as tape:
        tape.sendall(b"CANCEL 1 1\n")
        time.sleep(1)
        tape.sendall(prints("ACME", 2, 2 + COUNT).encode())
    wait_for(lambda: volume("ACME") == COUNT or "cut off" in LOG.read_text())
    assert ask(QUERY_PORT, "GET ACME\n") == f"STAT ACME last=10 high=10 low=10 volume={COUNT}\n"
    assert "refused message 1" in LOG.read_text() and "cut off" not in LOG.read_text()


def failed_reply_loses_no_line_that_came_with_it():
    with connect(TAPE_PORT) as tape:
        tape.sendall(prints("C", 50_000, 50_100).replace("\n", "\nSYNC\n").encode())
    wait_for(lambda: volume("C") == 100)


def unread_reply_is_logged_and_sync_recovers():
    first, end = 100_000, 100_000 + COUNT
    with connect(TAPE_PORT) as tape:
        tape.sendall(f"{prints('B', first, first + 1)}SYNC\nCANCEL 1 1\n".encode())
        tape.recv(1, socket.MSG_PEEK)  # The reply has come, and is left unread.
        tape.sendall(prints("B", first + 1, end).encode())
    cut = wait_for(lambda: re.search(r"nothing after its message (\d+)", LOG.read_text()))
    saved = int(ask(TAPE_PORT, "SYNC\n").split()[1])
    assert saved == max(first, int(cut[1]))
    assert volume("B") == saved + 1 - first
    assert ask(TAPE_PORT, prints("B", saved + 1, end) + "SYNC\n") == f"SAVED {end - 1}\n"
    assert volume("B") == COUNT


server = subprocess.Popen(
    [os.environ["PROGRAM"], f"--tape=127.0.0.1:{TAPE_PORT}", f"--query=127.0.0.1:{QUERY_PORT}",
     f"--matrix={MATRIX_FILE}", "--data=data"], stdout=subprocess.PIPE, stderr=LOG.open("w"))
try:
    assert server.stdout.readline() and server.stdout.readline(), "the server didn't start"
    refusal_before_a_pause_loses_nothing()
    refusal_in_a_burst_loses_nothing()
    unread_reply_is_logged_and_sync_recovers()
    failed_reply_loses_no_line_that_came_with_it()
finally:
    server.kill()
    server.wait()
