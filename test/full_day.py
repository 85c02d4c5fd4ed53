#!/usr/bin/env python3
"""Feeds the built server a long tape, kills it partway, and compares every instrument's statistics
with those worked out here. An argument sets the number of messages."""
import csv
import random
import sys
import threading
import time
from decimal import Decimal

from harness import MATRIX_FILE, QUERY_PORT, TAPE_PORT, Client, ask, saved_number, server, stop

COUNT = int(sys.argv[1]) if len(sys.argv) > 1 else 300_000
MATRIX = {row["code"]: row for row in csv.DictReader(MATRIX_FILE.open())}


def make_tape():
    """Returns the tape's lines, and the prints that stand at its end. Nearly half are of one
    instrument. Those whose symbols start with T have no regular print, unless it's corrected."""
    rng, codes = random.Random(1), list(MATRIX)
    symbols = ["HOT"] * 2500 + [f"S{i}" for i in range(2500)] + [f"T{i}" for i in range(500)]
    lines, standing = [], {}
    for seq in range(COUNT):
        price, size = rng.randint(1, 9_999_999), rng.randint(1, 10_000)
        conditions = rng.sample(codes, rng.choice([0, 0, 0, 1, 1, 2, 4]))
        terms, words = f"{price // 10_000}.{price % 10_000:04} {size}", " ".join(conditions)
        target, dice = rng.randint(0, seq), rng.random()
        if dice < 0.1 and target in standing:
            del standing[target]
            lines.append(f"CANCEL {seq} {target}\n")
        elif dice < 0.2 and target in standing:
            standing[target] = (*standing[target][:2], price, size, conditions)
            lines.append(f"CORRECT {seq} {target} {terms} {words}\n")
        else:
            symbol, flag = rng.choice(symbols), "out" if rng.random() < 0.1 else "in"
            if symbol.startswith("T"):
                conditions = conditions[:3] + [rng.choice("4PZ")]
                words = " ".join(conditions)
            standing[seq] = (symbol, flag, price, size, conditions)
            lines.append(f"PRINT {seq} {symbol} {terms} {flag} {words}\n")
    return lines, standing


def expected_listing(standing):
    by_symbol = {}
    for symbol, *rest in standing.values():
        by_symbol.setdefault(symbol, []).append(rest)

    def allows(conditions, right):
        return all(MATRIX[code][right] == "yes" for code in conditions)

    def stands_in(conditions):
        says = {MATRIX[code]["last"] for code in conditions}
        return "first" in says and "no" not in says

    def show(price):
        return "-" if price is None else f"{(Decimal(price) / 10_000).normalize():f}"

    listing = []
    for symbol, prints in sorted(by_symbol.items()):
        lasts = [price for flag, price, _, codes in prints if flag == "in" and allows(codes, "last")]
        if not lasts:
            lasts = [price for flag, price, _, codes in prints if flag == "in" and stands_in(codes)][:1]
        prices = [price for _, price, _, codes in prints if allows(codes, "high_low")]
        volume = sum(size for _, _, size, codes in prints if allows(codes, "volume"))
        listing.append(
            f"STAT {symbol} last={show(lasts[-1] if lasts else None)} "
            f"high={show(max(prices, default=None))} low={show(min(prices, default=None))} "
            f"volume={volume}\n")
    return listing


def listing():
    analyst, rows, start = Client(QUERY_PORT), [], ""
    while True:
        line = analyst.ask(f"LIST {start}\n")
        while line.startswith("STAT "):
            rows.append(line)
            line = analyst.replies.readline()
        if line == "END\n":
            return rows
        start = line.split()[1]


def send_while_analysts_ask(lines):
    """Sends the lines, and keeps a hundred analysts asking until they're saved."""
    tape, replies, slowest = Client(TAPE_PORT), [], 0
    analysts = [Client(QUERY_PORT) for _ in range(100)]
    text = "".join(lines) + "SYNC\n"
    sender = threading.Thread(target=lambda: replies.append(tape.ask(text)))
    began = time.monotonic()
    sender.start()
    while sender.is_alive():
        asked = time.monotonic()
        for analyst in analysts:
            analyst.send("GET HOT\n")
        assert all(analyst.replies.readline().startswith("STAT HOT ") for analyst in analysts)
        slowest = max(slowest, time.monotonic() - asked)
    assert replies == [f"SAVED {COUNT - 1}\n"], replies
    print(f"{len(lines)} messages in {time.monotonic() - began:.1f} s, slowest query {slowest:.2f} s")


def try_widest_lines():
    """Sends the longest lines, with the longest symbols and numbers, and lists their instruments."""
    largest, price = 2**63 - 1, "-92233720368.54775807"
    symbols = [f"~{i:063}" for i in range(5000)]
    prints = [f"PRINT {largest - i} {symbol} {price} {largest} in @ F O 6".ljust(1024) + "\n"
              for i, symbol in enumerate(symbols * 2)]
    assert ask(TAPE_PORT, "".join(prints) + "SYNC\n") == f"SAVED {largest}\n"
    assert listing()[-len(symbols):] == [
        f"STAT {symbol} last={price} high={price} low={price} volume={2 * largest}\n"
        for symbol in symbols]


def try_restarts(lines, expected):
    """Sends the day through a kill, and then all of it again after a stop."""
    confirmed = COUNT // 4
    with server("data"):
        tape = Client(TAPE_PORT)
        assert tape.ask("".join(lines[:confirmed + 1]) + "SYNC\n") == f"SAVED {confirmed}\n"
        tape.send("".join(lines[confirmed + 1:COUNT // 2]))  # It's killed as it takes these in.

    with server("data") as process:
        saved = saved_number()
        assert saved >= confirmed
        send_while_analysts_ask(lines[saved + 1:])
        assert listing() == expected
        assert stop(process) == 0

    with server("data"):
        assert listing() == expected
        send_while_analysts_ask(lines)  # The whole day again, which has to change nothing.
        assert listing() == expected
        try_widest_lines()


def try_late_messages(lines, expected):
    """Holds back one message in forty, and sends those at the end, in any order."""
    late = random.Random(2).sample(range(1, COUNT - 1), COUNT // 40)
    tape, analyst, held = Client(TAPE_PORT), Client(QUERY_PORT), set(late)
    on_time = [line for seq, line in enumerate(lines) if seq not in held]
    waiting = sum(not line.startswith("PRINT") and int(line.split()[2]) in held for line in on_time)
    assert tape.ask("".join(on_time) + "SYNC\n") == f"SAVED {COUNT - 1}\n"
    assert analyst.ask("STATUS\n") == (
        f"STATUS complete={min(late) - 1} missing={len(late)} waiting={waiting}\n")

    # A late correction is refused if a later one, or a cancel, has overtaken it.
    reply = tape.ask("".join(lines[seq] for seq in late) + "SYNC\n")
    while reply.startswith(("ERR outdated ", "ERR already_cancelled ")):
        assert lines[int(reply.split()[2])].startswith("CORRECT "), reply
        reply = tape.replies.readline()
    assert reply == f"SAVED {COUNT - 1}\n"
    assert analyst.ask("STATUS\n") == f"STATUS complete={COUNT - 1} missing=0 waiting=0\n"
    assert listing() == expected


def try_many_stand_ins():
    """Gives one instrument only stand-ins, highest number first, and cancels all but that one."""
    tape, analyst = Client(TAPE_PORT), Client(QUERY_PORT)
    prints = [f"PRINT {seq} THIN {seq} 1 in P\n" for seq in range(COUNT, 0, -1)]
    assert tape.ask("".join(prints) + "SYNC\n") == f"SAVED {COUNT}\n"
    assert analyst.ask("GET THIN\n") == f"STAT THIN last=1 high={COUNT} low=1 volume={COUNT}\n"
    cancels = [f"CANCEL {COUNT + seq} {seq}\n" for seq in range(1, COUNT)]
    assert tape.ask("".join(cancels) + "SYNC\n") == f"SAVED {2 * COUNT - 1}\n"
    assert analyst.ask("GET THIN\n") == f"STAT THIN last={COUNT} high={COUNT} low={COUNT} volume=1\n"


def main():
    lines, standing = make_tape()
    expected = expected_listing(standing)
    try_restarts(lines, expected)
    with server("late"):
        try_late_messages(lines, expected)
    with server("thin"):
        try_many_stand_ins()


main()
