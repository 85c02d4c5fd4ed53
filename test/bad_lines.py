#!/usr/bin/env python3
"""Sends the built server very long lines and very many bad ones, and ends the connection in each
way that owes the tape its refusals. PROGRAM is the server, and PORT is the first of two free
ports."""
import os
import socket
import subprocess
import time
from contextlib import contextmanager
from pathlib import Path

TAPE_PORT = int(os.environ["PORT"])
QUERY_PORT = TAPE_PORT + 1
MATRIX_FILE = Path(__file__).resolve().parent.parent / "matrix.csv"
LOG = Path("server.log")


@contextmanager
def server(folder):
    process = subprocess.Popen(
        [os.environ["PROGRAM"], f"--tape=127.0.0.1:{TAPE_PORT}", f"--query=127.0.0.1:{QUERY_PORT}",
         f"--matrix={MATRIX_FILE}", f"--data={folder}"],
        stdout=subprocess.PIPE, stderr=LOG.open("w"), env={**os.environ, "STET_MEMORY": "128M"})
    try:
        assert process.stdout.readline() and process.stdout.readline(), "the server didn't start"
        yield process
    finally:
        process.kill()
        process.wait()


def send(port, text):
    connection = socket.create_connection(("127.0.0.1", port), timeout=60)
    connection.sendall(text.encode())
    return connection


def finish(connection):
    """Ends the sending side, and returns all that arrives."""
    with connection:
        connection.shutdown(socket.SHUT_WR)
        return connection.makefile().read()


def wait_for_statistics(symbol, expected):
    deadline = time.monotonic() + 60
    while (found := finish(send(QUERY_PORT, f"GET {symbol}\n"))) != f"STAT {symbol} {expected}\n":
        assert time.monotonic() < deadline, found
        time.sleep(0.05)


def line_larger_than_memory_is_skipped():
    with server("long"):
        tape, megabyte = send(TAPE_PORT, "PRINT 1 A 10 1 in\n"), b" " * (1 << 20)
        for _ in range(512):
            tape.sendall(megabyte)
        tape.sendall(b"PRINT 2 A 99 1 in\nPRINT 3 A 11 1 in\nSYNC\n")
        assert finish(tape) == "ERR too_long\nSAVED 3\n"
        wait_for_statistics("A", "last=11 high=11 low=10 volume=2")


def tape_that_never_reads_loses_nothing_to_many_refusals():
    count = 20_000
    with server("many"):
        bad_lines = f"CANCEL 888888 999999\nPRINT x\nHALT A\n{'x' * 1025}\n"
        lines = [f"{bad_lines}PRINT {seq} A 10 1 in\n" for seq in range(count)]
        send(TAPE_PORT, "".join(lines)).close()
        wait_for_statistics("A", f"last=10 high=10 low=10 volume={count}")
        log = LOG.read_text()
        for refusal in ["no_such_print", "malformed", "isn't a command", "too long"]:
            assert log.count(refusal) == count, refusal
        assert "cut off" not in log


def tape_that_ends_its_side_gets_its_refusals():
    with server("ended"):
        lines = "".join(f"PRINT {20010 + 2 * i} BETA {10 + i} 100 in\n" for i in range(3))
        assert finish(send(TAPE_PORT, lines)) == ""
        assert finish(send(TAPE_PORT, "CANCEL 20016 20014\nCANCEL 20017 20014\n")) == (
            "ERR already_cancelled 20017\n")
    with server("ended"):
        assert finish(send(TAPE_PORT, "SYNC\n")) == "SAVED 20016\n"
        wait_for_statistics("BETA", "last=11 high=11 low=10 volume=200")


def last_line_with_no_ending_is_refused():
    with server("unfinished"):
        lines = "PRINT 1 A 10 1 in\nPRINT 2 A 99 1 in\n" + "CANCEL x\n" * 1001 + "CANCEL 3 2"
        assert finish(send(TAPE_PORT, lines)) == (
            "ERR malformed\n" * 1000 + "ERR more 1\nERR unfinished\n")
        assert finish(send(TAPE_PORT, "SYNC\nSYNC")) == "SAVED 2\nERR unfinished\n"
        assert finish(send(QUERY_PORT, "GET A")) == ""
        wait_for_statistics("A", "last=99 high=99 low=10 volume=2")


def shutdown_sends_the_refusals_even_in_a_long_line():
    with server("stopped") as process:
        with send(TAPE_PORT, "PRINT x\n" * 1000 + "x" * 2000) as tape:
            deadline = time.monotonic() + 60
            while "too long" not in LOG.read_text():
                assert time.monotonic() < deadline
                time.sleep(0.05)
            process.terminate()
            assert tape.makefile().read() == "ERR malformed\n" * 1000 + "ERR more 1\n"
        assert process.wait(60) == 0


line_larger_than_memory_is_skipped()
tape_that_never_reads_loses_nothing_to_many_refusals()
tape_that_ends_its_side_gets_its_refusals()
last_line_with_no_ending_is_refused()
shutdown_sends_the_refusals_even_in_a_long_line()
