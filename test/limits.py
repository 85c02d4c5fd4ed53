#!/usr/bin/env python3
"""Runs the built server out of connections, out of memory and out of room for its files."""
import resource

from harness import QUERY_PORT, TAPE_PORT, Client, ask, prints, server, stop, volume, wait_for

MAX_FILES = 256


def limited_server(folder, memory="1G"):
    return server(folder, memory=memory, max_files=MAX_FILES)


def prints_and_sync(start, end):
    return prints("A", start, end) + "SYNC\n"


def expect_prints(count):
    assert ask(TAPE_PORT, "SYNC\n") == f"SAVED {count}\n"
    assert ask(QUERY_PORT, "GET A\n") == f"STAT A last=10 high=10 low=10 volume={count}\n"


def expect_status(complete, mark=""):
    status = ask(QUERY_PORT, "STATUS\n")
    assert status == f"STATUS complete={complete} missing=0 waiting=0{mark}\n", status


def too_many_analysts_dont_shut_the_tape_out():
    with limited_server("busy"):
        analysts = [Client(QUERY_PORT)]
        while (reply := analysts[-1].ask("GET A\n")).startswith("STAT "):
            assert len(analysts) < MAX_FILES
            analysts.append(Client(QUERY_PORT))
        assert reply == "ERR busy\n", reply
        assert ask(TAPE_PORT, prints_and_sync(0, 1)) == "SAVED 0\n"
        assert analysts[0].ask("GET A\n") == "STAT A last=10 high=10 low=10 volume=1\n"


def fill_memory(step):
    """Sends prints from 1 up, a step at a time, until ERR down. Returns how many were confirmed."""
    with Client(TAPE_PORT) as tape:
        for confirmed in range(0, 999_000, step):
            reply = tape.ask(prints_and_sync(confirmed + 1, confirmed + step + 1))
            if reply == "ERR down\n":
                return confirmed
            assert reply == f"SAVED {confirmed + step}\n", reply
    raise AssertionError("the memory never filled")


def full_memory_shows_in_status_and_loses_nothing_that_was_confirmed():
    step = 1000
    with limited_server("full", memory="64M"):
        confirmed = fill_memory(step)
        count = volume("A")
        assert 0 < confirmed <= count < confirmed + step
        expect_status(count, " saving=failed")
        expect_prints(count)
        expect_status(count, " saving=failed")  # That SYNC didn't clear the mark.

    with limited_server("full"):
        expect_status(count)
        expect_prints(count)
        assert ask(TAPE_PORT, prints_and_sync(count + 1, 2 * count + 1)) == f"SAVED {2 * count}\n"
        expect_prints(2 * count)


def set_disk_full(process, is_full):
    """Stands in for a full disk, by letting the process write no byte to any file."""
    _, hard = resource.prlimit(process.pid, resource.RLIMIT_FSIZE)
    resource.prlimit(process.pid, resource.RLIMIT_FSIZE, (0 if is_full else hard, hard))


def full_disk_shows_in_status_and_in_the_exit_code():
    second = "PRINT 2 A 11 100 in\nSYNC\n"
    with limited_server("disk") as process:
        assert ask(TAPE_PORT, "PRINT 1 A 10 100 in\nSYNC\n") == "SAVED 1\n"
        set_disk_full(process, True)
        assert ask(TAPE_PORT, second) == "ERR down\n"
        expect_status(1, " saving=failed")

        set_disk_full(process, False)
        reply = wait_for(lambda: ask(TAPE_PORT, second), lambda reply: reply != "ERR down\n")
        assert reply == "SAVED 2\n", reply
        expect_status(2)

        set_disk_full(process, True)
        assert stop(process) == 1

    with limited_server("disk") as process:
        assert ask(QUERY_PORT, "GET A\n") == "STAT A last=11 high=11 low=10 volume=200\n"
        assert stop(process) == 0


too_many_analysts_dont_shut_the_tape_out()
full_memory_shows_in_status_and_loses_nothing_that_was_confirmed()
full_disk_shows_in_status_and_in_the_exit_code()
