#!/usr/bin/env python3
"""Runs the built program, $PROGRAM, on a large campaign and on large awkward sessions.

The optional argument is the number of texts.
"""
import collections
import csv
import itertools
import json
import math
import os
import resource
import struct
import subprocess
import sys

COUNT = int(sys.argv[1]) if len(sys.argv) > 1 else 60_000


def pdu(command, sequence, body=b"", status=0):
    return struct.pack(">4I", 16 + len(body), command, status, sequence) + body


def message(source, destination, esm_class, text):
    addresses = b"\0\5\0" + source + b"\0\1\1" + destination + b"\0"
    return addresses + bytes([esm_class, 0, 0, 0, 0, 1, 0, 0, 0, len(text)]) + text


def segment(sequence, phone, number, total, text, sender=b"BANK"):
    header = bytes([5, 0, 3, 9, total, number])
    return pdu(4, sequence, message(sender, b"%d" % phone, 0x40, header + text))


def accept(sequence, identifier):
    return pdu(0x80000004, sequence, b"%X\0" % identifier)


def receipt(identifier, state=b"DELIVRD", source=b"234"):
    text = b"id:%020d sub:001 dlvrd:001 done date:2701071205" % identifier
    text += b" stat:%s err:000 text:" % state
    return pdu(5, 1, message(source, b"BANK", 4, text)) + pdu(0x80000005, 1, b"\0")


def run(sessions, *options, exit_code=0):
    """Returns the lines that the program prints."""
    with open("carriers.json", "w") as file:
        json.dump({"mtn": {"reply": "hex", "receipt": "decimal"}}, file)
    names = [f"{at}.smpp" for at in range(len(sessions))]
    for name, pdus in zip(names, sessions):
        with open(name, "wb") as file:
            file.writelines(pdus)
    command = [os.environ["PROGRAM"], *options, "-p", "carriers.json", "-c", "mtn", *names]
    ended = subprocess.run(command, stdout=subprocess.PIPE)
    if ended.returncode != exit_code:
        sys.exit(f"expected exit code {exit_code}, but got {ended.returncode}")
    return ended.stdout.splitlines()


def report_tally(sessions, exit_code=0):
    """Counts the report's entries by their status, reason or kind."""
    entries = map(json.loads, run(sessions, "--json", exit_code=exit_code))
    return collections.Counter(e.get("status") or e.get("reason") or e["kind"] for e in entries)


def statement_tally(sessions, entries=("BANK",)):
    """Counts a saved statement's lines by status, and adds up its accepted segments and attempts."""
    with open("customers.json", "w") as file:
        json.dump({"acme": entries}, file)
    printed = run(sessions, "--customers", "customers.json", "--save", "statements")
    [totals] = csv.DictReader(line.decode() for line in printed)
    found = collections.Counter()
    with open("statements/acme.csv") as file:
        for line in csv.DictReader(file):
            found.update({"texts": 1, line["status"]: 1})
            found.update({column: int(line[column]) for column in ["accepted", "attempts"]})
    if any(int(totals[column]) != found[column] for column in list(totals)[1:]):
        sys.exit(f"the totals are {totals}, but the statement has {found}")
    del found["texts"]
    return found


def check(name, sessions, expected, limit=math.inf, tally=report_tally):
    """Returns the processor time that the program took. That and `limit` are in seconds."""
    before = resource.getrusage(resource.RUSAGE_CHILDREN).ru_utime
    found = tally(sessions)
    if found != expected:
        sys.exit(f"{name}: expected {expected}, but got {found}")
    seconds = resource.getrusage(resource.RUSAGE_CHILDREN).ru_utime - before
    if seconds > limit:
        sys.exit(f"{name}: took {seconds:.1f} s, and the limit is {limit:.1f} s")
    return seconds


def campaign():
    """Each text has a segment on each of two connections, and its receipts on a third."""
    first, second, receipts = [], [], []
    expected = collections.Counter()
    for n in range(COUNT):
        phone, identifier = 2348000000000 + n, (1 << 64) + 2 * n
        first += [segment(n, phone, 1, 2, b"a" * 153), accept(n, identifier)]
        last = segment(n, phone, 2, 2, b"b" * 60)
        if n % 7 == 0:
            second += [last, pdu(0x80000004, n, status=0x58)]
            expected["throttled"] += 1
        second += [last, accept(n, identifier + 1)]
        state, status = {0: (b"EXPIRED", "failed"), 1: (b"ENROUTE", "pending")}.get(
            n % 10, (b"DELIVRD", "delivered")
        )
        source = b"+%d" % phone
        receipts += [receipt(identifier, source=source), receipt(identifier + 1, state, source)]
        expected[status] += 1
    sessions = [receipts[::-1], first, second]
    seconds = check("campaign", sessions, expected)

    expected.update(accepted=2 * COUNT, attempts=2 * COUNT + expected.pop("throttled"))
    check("the campaign's statement", sessions, expected, tally=statement_tally)
    return seconds


def collisions(limit):
    """None of these may take time or output in proportion to the square of their size."""
    every = range(COUNT)
    unresolved = {"unresolved": COUNT, "ambiguous": COUNT}
    one_id = [segment(n, n, 1, 1, b"a") + accept(n, 7) + receipt(7) for n in every]
    check("one identifier", [one_id], unresolved, limit)

    submits = [segment(1, n, 1, 1, b"a") for n in every]
    replies = [accept(1, n) + receipt(n) for n in every]
    check("one sequence number", [submits + replies], unresolved, limit)

    spare = [submit * 2 for submit in submits] + [accept(1, n) for n in range(4 * COUNT)]
    expected = {"unresolved": 2 * COUNT, "unmatched_reply": 2 * COUNT}
    check("spare replies to one sequence number", [spare], expected, limit)

    one_reference = [
        segment(n, 1, n % 2 + 1, 2, b"%d" % n) + accept(n, n) + receipt(n) for n in range(2 * COUNT)
    ]
    check("one reference", [one_reference], {"delivered": COUNT}, limit)

    repeats = [segment(n, 1, 255, 255, b"a") + accept(n, n) + receipt(n) for n in every]
    check("one segment", [repeats], {"incomplete": 1}, limit)

    alike = [segment(1, 1, 1, 1, b"%d" % n) + accept(1, 7) for n in every]
    expected = {"pending": COUNT, "problem": COUNT}
    check("copies", [alike, alike], expected, limit, lambda files: report_tally(files, exit_code=1))

    deliveries = [pdu(5, 1, message(b"234", b"BANK", 0, b"STOP"))] * COUNT
    nacks = [pdu(0x80000000, 1, status=3)] * COUNT
    check("one request number", [deliveries + nacks], {}, limit)

    nacked = [segment(1, n, 1, 1, b"a") + nacks[0] + accept(1, n) + receipt(n) for n in every]
    check("one sequence number, nacked each time", [nacked], {"delivered": COUNT}, limit)

    text = [segment(1, 2348030000001, 1, 1, b"a"), accept(1, 7)]
    others = [receipt(7, source=b"%d" % (2348040000000 + n)) for n in every]
    check("other phones", [text, others], {"pending": 1, "other_phone": COUNT}, limit)


def retries(limit):
    """Nor may these statements, in which every send has the same phone and words."""
    every = range(COUNT)
    refused = [segment(n, 1, 1, 1, b"a") + pdu(0x80000004, n, status=0x0B) for n in every]
    taken = [segment(n, 1, 1, 1, b"a") + accept(n, n) + receipt(n) for n in every]
    expected = {"delivered": COUNT, "accepted": COUNT, "attempts": 2 * COUNT}
    in_turn = [refusal + retry for refusal, retry in zip(refused, taken)]
    check("each retried at once", [in_turn], expected, limit, statement_tally)
    check("retried in another file", [refused, taken], expected, limit, statement_tally)

    expected["failed"] = 1
    check("never retried", [taken + refused], expected, limit, statement_tally)

    repeats = [segment(n, 1, 255 - n % 255, 255, b"a") + accept(n, n) + receipt(n) for n in every]
    expected = {"delivered": 1, "accepted": 255, "attempts": COUNT}
    check("one long text", [repeats], expected, limit, statement_tally)


def sendings(limit):
    """Nor may these, in which all the texts have one phone and reference."""
    numbers = itertools.count()

    def sent(words, *replies, total=2):
        """A sending. Each reply is + for accepted and delivered, or # for rejected."""
        pdus = b""
        for number, reply in enumerate(replies, 1):
            n = next(numbers)
            pdus += segment(n, 1, number, total, words)
            pdus += accept(n, n) + receipt(n) if reply == "+" else pdu(0x80000004, n, status=0x14)
        return pdus

    def expect(name, sessions, **expected):
        check(name, sessions, expected, limit, statement_tally)

    half = COUNT // 2
    names = [b"%d" % n for n in range(half)]
    stopped = [sent(name, "#") for name in names]
    whole = [sent(name, *"++") for name in names]
    joined = {"delivered": half, "accepted": 2 * half, "attempts": 3 * half}
    expect("sent again later", [stopped + whole], **joined)
    expect("sent again in another file", [whole, stopped], **joined)

    bind = pdu(9, 1)
    refused = [bind + sent(b"a", *"+#") for _ in names]
    chain = {"delivered": 1, "accepted": 2, "attempts": 2 * half + 2}
    expect("refused on each connection", [refused, [sent(b"a", *"++")]], **chain)
    replays = [sent(b"a", *"#+") for _ in names]
    expect("refused at its start each time", [replays + [sent(b"a", *"++")]], **chain)

    count = COUNT // 255
    long = [bind + sent(b"a" * 150, *"+" * 255, total=255) for _ in range(count)]
    stopped = [sent(name, "#", total=255) for name in names]
    totals = {"accepted": 255 * count, "attempts": 255 * count + half}
    expect("long texts", [long, stopped], delivered=count, failed=half, **totals)


def stars(limit):
    """Nor may a statement in which each text has its own sender and its own starred entry."""
    every = range(COUNT)
    entries = [f"{n}-*" for n in every]
    sent = [segment(n, 1, 1, 1, b"a", b"%d-OTP" % n) + accept(n, n) for n in every]
    expected = {"pending": COUNT, "accepted": COUNT, "attempts": COUNT}
    check("many stars", [sent], expected, limit, lambda files: statement_tally(files, entries))


# The limit follows the campaign's time, so that it suits any machine.
LIMIT = 1 + 10 * campaign()
collisions(LIMIT)
retries(LIMIT)
sendings(LIMIT)
stars(LIMIT)
