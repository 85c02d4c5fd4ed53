"""Starts the built server and talks to it, for the scripts in test/ and slow/. PROGRAM is the
server, and PORT is the first of two free ports. This file has no #! line, so it isn't run as a
script itself."""
import os
import resource
import socket
import subprocess
import sys
import time
from contextlib import contextmanager
from pathlib import Path

TAPE_PORT = int(os.environ["PORT"])
QUERY_PORT = TAPE_PORT + 1
MATRIX_FILE = Path(__file__).resolve().parent.parent / "matrix.csv"
LOG_FILE = Path("server.log")


@contextmanager
def server(folder, program=os.environ["PROGRAM"], memory=None, max_files=None):
    """Yields the server's process once it's listening on both ports, and kills it at the end."""
    def limit_files():
        resource.setrlimit(resource.RLIMIT_NOFILE, (max_files, max_files))

    with LOG_FILE.open("w") as log_file:
        process = subprocess.Popen(
            [program, f"--tape=127.0.0.1:{TAPE_PORT}", f"--query=127.0.0.1:{QUERY_PORT}",
             f"--matrix={MATRIX_FILE}", f"--data={folder}"],
            stdout=subprocess.PIPE, stderr=log_file,
            env={**os.environ, "STET_MEMORY": memory} if memory else None,
            preexec_fn=limit_files if max_files else None)
    try:
        with timed("starting"):
            assert process.stdout.readline() and process.stdout.readline(), "it didn't start"
        yield process
    except Exception:
        print("The server's log ends:", *log().splitlines()[-20:], sep="\n", file=sys.stderr)
        raise
    finally:
        process.kill()
        process.wait()


def stop(process, timeout=60):
    """Sends SIGTERM, and returns the exit code."""
    process.terminate()
    return process.wait(timeout)


def log():
    """Returns what the server has logged since it last started."""
    return LOG_FILE.read_text()


class Client:
    """A connection to either port. It reads nothing until it's asked to."""

    def __init__(self, port, timeout=120):
        self.socket = socket.create_connection(("127.0.0.1", port), timeout)
        self.replies = self.socket.makefile()

    def __enter__(self):
        return self

    def __exit__(self, *_):
        self.replies.close()
        self.socket.close()

    def send(self, text):
        self.socket.sendall(text.encode())

    def ask(self, text):
        """Sends the text, and returns the next line that arrives."""
        self.send(text)
        return self.replies.readline()

    def finish(self):
        """Ends the sending side, and returns all that arrives."""
        self.socket.shutdown(socket.SHUT_WR)
        return self.replies.read()


def ask(port, text):
    """Sends the text on a new connection, and returns the first line that arrives."""
    with Client(port) as client:
        return client.ask(text)


def exchange(port, text):
    """Sends the text on a new connection, ends that side, and returns all that arrives."""
    with Client(port) as client:
        client.send(text)
        return client.finish()


def prints(symbol, start, end):
    """Returns a print of one share at 10 for each number from start up to, but not with, end."""
    return "".join(f"PRINT {seq} {symbol} 10 1 in\n" for seq in range(start, end))


def saved_number():
    return int(ask(TAPE_PORT, "SYNC\n").split()[1])


def volume(symbol):
    return int(ask(QUERY_PORT, f"GET {symbol}\n").split("volume=")[1])


def wait_for(find, is_ready=bool):
    """Calls find until what it returns is ready, for up to a minute, and returns that."""
    deadline = time.monotonic() + 60
    while not is_ready(found := find()):
        assert time.monotonic() < deadline, f"gave up waiting, and last found {found!r}"
        time.sleep(0.05)
    return found


@contextmanager
def timed(job):
    began = time.monotonic()
    yield
    print(f"{job} took {time.monotonic() - began:.2f} s", flush=True)
