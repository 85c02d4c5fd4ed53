#!/usr/bin/env python3
"""Feeds the built server a very large day, stops it with SIGTERM, and has another build open the
folder. PROGRAM is the server, OTHER_PROGRAM is another build that saves the same types, PORT is the
first of two free ports, and an argument sets the number of prints. Run it in an empty folder. It
takes about four minutes, 12 GB of memory and 5 GB of disk."""
import os
import sys
from pathlib import Path

sys.path.insert(0, str(Path(__file__).resolve().parent.parent / "test"))
from harness import QUERY_PORT, TAPE_PORT, Client, exchange, server, stop, timed

COUNT = int(sys.argv[1]) if len(sys.argv) > 1 else 36_000_000
INSTRUMENTS = 8000


def send_day():
    with Client(TAPE_PORT, timeout=600) as tape:
        for start in range(1, COUNT + 1, 10_000):
            tape.send("".join(f"PRINT {seq} S{seq % INSTRUMENTS} {seq % 997}.25 100 in\n"
                              for seq in range(start, min(start + 10_000, COUNT + 1))))
        tape.send("SYNC\n")
        assert tape.finish() == f"SAVED {COUNT}\n"


def figures():
    assert exchange(QUERY_PORT, "STATUS\n") == f"STATUS complete={COUNT} missing=0 waiting=0\n"
    return [exchange(QUERY_PORT, f"GET S{i}\n") for i in range(INSTRUMENTS)]


with server("data") as process:
    with timed(f"sending {COUNT} prints"):
        send_day()
    before = figures()
    assert sum(int(line.split("volume=")[1]) for line in before) == 100 * COUNT
    with timed("stopping"):
        assert stop(process, timeout=1800) == 0

with server("data", program=os.environ["OTHER_PROGRAM"]):
    assert figures() == before
