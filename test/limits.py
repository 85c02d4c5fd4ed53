#!/usr/bin/env python3
"""Runs the built server out of connections, out of memory and out of room for its files.
PROGRAM is the server, and PORT is the first of two free ports."""
import os
import resource
import socket
import subprocess
import time
from contextlib import contextmanager
from pathlib import Path

TAPE_PORT = int(os.environ["PORT"])
QUERY_PORT = TAPE_PORT + 1
MATRIX_FILE = Path(__file__).resolve().parent.parent / "matrix.csv"
MAX_FILES = 256


@contextmanager
def server(folder, memory):
    process = subprocess.Popen(
        [os.environ["PROGRAM"], f"--tape=127.0.0.1:{TAPE_PORT}", f"--query=127.0.0.1:{QUERY_PORT}",
         f"--matrix={MATRIX_FILE}", f"--data={folder}"],
        stdout=subprocess.PIPE, env={**os.environ, "STET_MEMORY": memory},
        preexec_fn=lambda: resource.setrlimit(resource.RLIMIT_NOFILE, (MAX_FILES, MAX_FILES)))
    try:
        assert process.stdout.readline() and process.stdout.readline(), "the server didn't start"
        yield process
    finally:
        process.kill()
        process.wait()


class Client:
    def __init__(self, port):
        self.socket = socket.create_connection(("127.0.0.1", port), timeout=60)
        self.replies = self.socket.makefile()

    def ask(self, text):
        self.socket.sendall(text.encode())
        return self.replies.readline()


def prints_and_sync(start, end):
    return "".join(f"PRINT {seq} A 10 1 in\n" for seq in range(start, end)) + "SYNC\n"


def expect_prints(count):
    assert Client(TAPE_PORT).ask("SYNC\n") == f"SAVED {count - 1}\n"
    assert Client(QUERY_PORT).ask("GET A\n") == f"STAT A last=10 high=10 low=10 volume={count}\n"


def expect_status(complete, mark=""):
    status = Client(QUERY_PORT).ask("STATUS\n")
    assert status == f"STATUS complete={complete} missing=0 waiting=0{mark}\n", status


def too_many_analysts_dont_shut_the_tape_out():
    with server("busy", "1G"):
        analysts = [Client(QUERY_PORT)]
        while (reply := analysts[-1].ask("GET A\n")).startswith("STAT "):
            assert len(analysts) < MAX_FILES
            analysts.append(Client(QUERY_PORT))
        assert reply == "ERR busy\n", reply
        assert Client(TAPE_PORT).ask(prints_and_sync(0, 1)) == "SAVED 0\n"
        assert analysts[0].ask("GET A\n") == "STAT A last=10 high=10 low=10 volume=1\n"


def full_memory_loses_nothing_that_was_confirmed():
    step, confirmed = 1000, 0
    with server("full", "64M"):
        tape = Client(TAPE_PORT)
        while (reply := tape.ask(prints_and_sync(confirmed, confirmed + step))) != "ERR down\n":
            confirmed += step
            assert reply == f"SAVED {confirmed - 1}\n" and confirmed < 1_000_000, reply
        count = int(Client(TAPE_PORT).ask("SYNC\n").split()[1]) + 1
        assert 0 < confirmed <= count < confirmed + step
        expect_prints(count)

    with server("full", "1G"):
        expect_prints(count)
        assert Client(TAPE_PORT).ask(prints_and_sync(count, 2 * count)) == f"SAVED {2 * count - 1}\n"
        expect_prints(2 * count)


def status_shows_that_memory_is_full():
    with server("marked", "64M"):
        tape, start = Client(TAPE_PORT), 1
        while tape.ask(prints_and_sync(start, start + 1000)) != "ERR down\n":
            start += 1000
            assert start < 1_000_000
        volume = int(Client(QUERY_PORT).ask("GET A\n").split("volume=")[1])
        expect_status(volume, " saving=failed")
        assert Client(TAPE_PORT).ask("SYNC\n") == f"SAVED {volume}\n"
        expect_status(volume, " saving=failed")

    with server("marked", "1G"):
        expect_status(volume)


def set_disk_full(process, is_full):
    """Stands in for a full disk, by letting the process write no byte to any file."""
    _, hard = resource.prlimit(process.pid, resource.RLIMIT_FSIZE)
    resource.prlimit(process.pid, resource.RLIMIT_FSIZE, (0 if is_full else hard, hard))


def full_disk_shows_in_status_and_in_the_exit_code():
    second = "PRINT 2 A 11 100 in\nSYNC\n"
    with server("disk", "1G") as process:
        assert Client(TAPE_PORT).ask("PRINT 1 A 10 100 in\nSYNC\n") == "SAVED 1\n"
        set_disk_full(process, True)
        assert Client(TAPE_PORT).ask(second) == "ERR down\n"
        expect_status(1, " saving=failed")

        set_disk_full(process, False)
        deadline = time.monotonic() + 60
        while (reply := Client(TAPE_PORT).ask(second)) != "SAVED 2\n":
            assert reply == "ERR down\n" and time.monotonic() < deadline, reply
            time.sleep(0.05)
        expect_status(2)

        set_disk_full(process, True)
        process.terminate()
        assert process.wait(60) == 1

    with server("disk", "1G") as process:
        assert Client(QUERY_PORT).ask("GET A\n") == "STAT A last=11 high=11 low=10 volume=200\n"
        process.terminate()
        assert process.wait(60) == 0


too_many_analysts_dont_shut_the_tape_out()
full_memory_loses_nothing_that_was_confirmed()
status_shows_that_memory_is_full()
full_disk_shows_in_status_and_in_the_exit_code()
