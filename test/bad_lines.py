#!/usr/bin/env python3
"""Sends the built server very long lines and very many bad ones, and ends the connection in each
way that owes the tape its refusals."""
from harness import QUERY_PORT, TAPE_PORT, Client, exchange, log, server, wait_for

MEMORY = "128M"


def wait_for_statistics(symbol, expected):
    wait_for(lambda: exchange(QUERY_PORT, f"GET {symbol}\n"),
             lambda reply: reply == f"STAT {symbol} {expected}\n")


def line_larger_than_memory_is_skipped():
    with server("long", memory=MEMORY), Client(TAPE_PORT) as tape:
        tape.send("PRINT 1 A 10 1 in\n")
        megabyte = " " * (1 << 20)
        for _ in range(512):
            tape.send(megabyte)
        tape.send("PRINT 2 A 99 1 in\nPRINT 3 A 11 1 in\nSYNC\n")
        assert tape.finish() == "ERR too_long\nSAVED 3\n"
        wait_for_statistics("A", "last=11 high=11 low=10 volume=2")


def tape_that_never_reads_loses_nothing_to_many_refusals():
    count = 20_000
    with server("many", memory=MEMORY):
        bad_lines = f"CANCEL 888888 999999\nPRINT x\nHALT A\n{'x' * 1025}\n"
        with Client(TAPE_PORT) as tape:
            tape.send("".join(f"{bad_lines}PRINT {seq} A 10 1 in\n" for seq in range(count)))
        wait_for_statistics("A", f"last=10 high=10 low=10 volume={count}")
        for refusal in ["no_such_print", "malformed", "isn't a command", "too long"]:
            assert log().count(refusal) == count, refusal
        assert "cut off" not in log()


def tape_that_ends_its_side_gets_its_refusals():
    with server("ended", memory=MEMORY):
        lines = "".join(f"PRINT {20010 + 2 * i} BETA {10 + i} 100 in\n" for i in range(3))
        assert exchange(TAPE_PORT, lines) == ""
        assert exchange(TAPE_PORT, "CANCEL 20016 20014\nCANCEL 20017 20014\n") == (
            "ERR already_cancelled 20017\n")
    with server("ended", memory=MEMORY):
        assert exchange(TAPE_PORT, "SYNC\n") == "SAVED 20016\n"
        wait_for_statistics("BETA", "last=11 high=11 low=10 volume=200")


def last_line_with_no_ending_is_refused():
    with server("unfinished", memory=MEMORY):
        lines = "PRINT 1 A 10 1 in\nPRINT 2 A 99 1 in\n" + "CANCEL x\n" * 1001 + "CANCEL 3 2"
        assert exchange(TAPE_PORT, lines) == (
            "ERR malformed\n" * 1000 + "ERR more 1\nERR unfinished\n")
        assert exchange(TAPE_PORT, "SYNC\nSYNC") == "SAVED 2\nERR unfinished\n"
        assert exchange(QUERY_PORT, "GET A") == ""
        wait_for_statistics("A", "last=99 high=99 low=10 volume=2")


def shutdown_sends_the_refusals_even_in_a_long_line():
    with server("stopped", memory=MEMORY) as process:
        with Client(TAPE_PORT) as tape:
            tape.send("PRINT x\n" * 1000 + "x" * 2000)
            wait_for(lambda: "too long" in log())
            process.terminate()
            assert tape.replies.read() == "ERR malformed\n" * 1000 + "ERR more 1\n"
        assert process.wait(60) == 0


line_larger_than_memory_is_skipped()
tape_that_never_reads_loses_nothing_to_many_refusals()
tape_that_ends_its_side_gets_its_refusals()
last_line_with_no_ending_is_refused()
shutdown_sends_the_refusals_even_in_a_long_line()
