#!/usr/bin/env python3
"""Gives the built server a million gaps, and 200,000 messages that wait."""
import time

from harness import QUERY_PORT, TAPE_PORT, exchange, log, server, stop, timed


def sync_after(lines):
    with timed(f"sending {len(lines)} lines"):
        return exchange(TAPE_PORT, "\n".join([*lines, "SYNC\n"])).splitlines()


def expect_at_once(query, reply):
    """Times the best of five rounds, so that a busy machine doesn't count."""
    times = []
    for _ in range(5):
        began = time.monotonic()
        assert exchange(QUERY_PORT, f"{query}\n" * 20).splitlines() == reply * 20, query
        times.append((time.monotonic() - began) / 20)
    print(f"{query} in {min(times) * 1000:.2f} ms")
    assert min(times) < 0.005, times


def a_million_gaps():
    top = 2_000_000

    def expect_gaps():
        expect_at_once("STATUS", ["STATUS complete=0 missing=1000000 waiting=0"])
        expect_at_once("GAPS", [f"GAP {seq} {seq}" for seq in range(1, 2000, 2)] + ["MORE 2001"])
        expect_at_once(f"GAPS {top - 2}", [f"GAP {top - 1} {top - 1}", "END"])

    with server("gaps") as process:
        lines = [f"UNUSED {seq} {seq}" if seq % 8 else f"PRINT {seq} A 10 1 in"
                 for seq in range(top, 0, -2)]
        assert sync_after(lines) == [f"SAVED {top}"]
        expect_gaps()
        assert stop(process) == 0
    with server("gaps"):
        expect_gaps()
        assert sync_after([f"UNUSED 1 {top - 2}"]) == [f"SAVED {top}"]
        expect_at_once("STATUS", [f"STATUS complete={top - 2} missing=1 waiting=0"])


def many_messages_wait():
    count = 100_000
    with server("waiting"):
        # Half wait for print 1, highest first, and each of the others for a print of its own.
        corrections = [f"CORRECT {seq} 1 {seq} 1" for seq in range(2 * count + 1, count + 1, -1)]
        cancels = [f"CANCEL {2 * count + seq} {seq}" for seq in range(2, count + 2)]
        assert sync_after(corrections + cancels) == [f"SAVED {3 * count + 1}"]
    with server("waiting"):
        expect_at_once("STATUS", [f"STATUS complete=0 missing={count + 1} waiting={2 * count}"])
        assert sync_after(["PRINT 1 A 10 1 in"]) == [f"SAVED {3 * count + 1}"]
        prints = [f"PRINT {seq} A 10 1 in" for seq in range(2, count + 2)]
        assert sync_after(prints) == [f"SAVED {3 * count + 1}"]
        expect_at_once("STATUS", [f"STATUS complete={3 * count + 1} missing=0 waiting=0"])
        price = 2 * count + 1
        expect_at_once("GET A", [f"STAT A last={price} high={price} low={price} volume=1"])

        # All but the first of these follow a cancel.
        target = 4 * count
        cancels = [f"CANCEL {target + 1 + i} {target}" for i in range(count)]
        assert sync_after(cancels + [f"PRINT {target} B 10 1 in"]) == [f"SAVED {target + count}"]
        assert log().count("had no effect") == count - 1


a_million_gaps()
many_messages_wait()
