#!/usr/bin/env python3
"""Plays tapes that close without reading their replies, since what that loses depends on the real
network stack."""
import re
import socket
import time

from harness import (
    QUERY_PORT, TAPE_PORT, Client, ask, log, prints, saved_number, server, volume, wait_for)

COUNT = 20_000


def refusal_in_a_burst_loses_nothing():
    with Client(TAPE_PORT) as tape:
        tape.send(f"CANCEL 25000 25000\n{prints('A', 25_001, 25_001 + COUNT)}")
    wait_for(lambda: volume("A") == COUNT)
    assert "cut off" not in log()


def refusal_before_a_pause_loses_nothing():
    with Client(TAPE_PORT) as tape:
        tape.send("CANCEL 1 1\n")
        time.sleep(1)
        tape.send(prints("ACME", 2, 2 + COUNT))
    wait_for(lambda: volume("ACME") == COUNT or "cut off" in log())
    assert ask(QUERY_PORT, "GET ACME\n") == f"STAT ACME last=10 high=10 low=10 volume={COUNT}\n"
    assert "refused message 1" in log() and "cut off" not in log()


def failed_reply_loses_no_line_that_came_with_it():
    with Client(TAPE_PORT) as tape:
        tape.send(prints("C", 50_000, 50_100).replace("\n", "\nSYNC\n"))
    wait_for(lambda: volume("C") == 100)


def unread_reply_is_logged_and_sync_recovers():
    first, end = 100_000, 100_000 + COUNT
    with Client(TAPE_PORT) as tape:
        tape.send(f"{prints('B', first, first + 1)}SYNC\nCANCEL 1 1\n")
        tape.socket.recv(1, socket.MSG_PEEK)  # The reply has come, and is left unread.
        tape.send(prints("B", first + 1, end))
    cut = wait_for(lambda: re.search(r"nothing after its message (\d+)", log()))
    saved = saved_number()
    assert saved == max(first, int(cut[1]))
    assert volume("B") == saved + 1 - first
    assert ask(TAPE_PORT, prints("B", saved + 1, end) + "SYNC\n") == f"SAVED {end - 1}\n"
    assert volume("B") == COUNT


with server("data"):
    refusal_before_a_pause_loses_nothing()
    refusal_in_a_burst_loses_nothing()
    unread_reply_is_logged_and_sync_recovers()
    failed_reply_loses_no_line_that_came_with_it()
