#!/usr/bin/env python3
"""Feeds the built server a very large day, stops it with SIGTERM, and has another build open the
folder. PROGRAM is the server, OTHER_PROGRAM is another build that saves the same types, PORT is the
first of two free ports, and an argument sets the number of prints. Run it in an empty folder. It
takes about four minutes, 12 GB of memory and 5 GB of disk."""
import os
import socket
import subprocess
import sys
import time
from contextlib import contextmanager
from pathlib import Path

COUNT = int(sys.argv[1]) if len(sys.argv) > 1 else 36_000_000
INSTRUMENTS = 8000
TAPE_PORT = int(os.environ["PORT"])
QUERY_PORT = TAPE_PORT + 1
MATRIX_FILE = Path(__file__).resolve().parent.parent / "matrix.csv"


@contextmanager
def timed(job):
    began = time.monotonic()
    yield
    print(f"{job} took {time.monotonic() - began:.0f} s", flush=True)


@contextmanager
def server(program):
    process = subprocess.Popen(
        [program, f"--tape=127.0.0.1:{TAPE_PORT}", f"--query=127.0.0.1:{QUERY_PORT}",
         f"--matrix={MATRIX_FILE}", "--data=data"], stdout=subprocess.PIPE)
    try:
        with timed("starting"):
            assert process.stdout.readline() and process.stdout.readline(), "it didn't start"
        yield process
    finally:
        process.kill()
        process.wait()


def exchange(port, texts):
    with socket.create_connection(("127.0.0.1", port), timeout=600) as connection:
        for text in texts:
            connection.sendall(text.encode())
        connection.shutdown(socket.SHUT_WR)
        return connection.makefile().read()


def day():
    for start in range(1, COUNT + 1, 10_000):
        yield "".join(f"PRINT {seq} S{seq % INSTRUMENTS} {seq % 997}.25 100 in\n"
                      for seq in range(start, min(start + 10_000, COUNT + 1)))
    yield "SYNC\n"


def figures():
    assert exchange(QUERY_PORT, ["STATUS\n"]) == f"STATUS complete={COUNT} missing=0 waiting=0\n"
    return [exchange(QUERY_PORT, [f"GET S{i}\n"]) for i in range(INSTRUMENTS)]


with server(os.environ["PROGRAM"]) as process:
    with timed(f"sending {COUNT} prints"):
        assert exchange(TAPE_PORT, day()) == f"SAVED {COUNT}\n"
    before = figures()
    assert sum(int(line.split("volume=")[1]) for line in before) == 100 * COUNT
    with timed("stopping"):
        process.terminate()
        assert process.wait(1800) == 0

with server(os.environ["OTHER_PROGRAM"]):
    assert figures() == before
