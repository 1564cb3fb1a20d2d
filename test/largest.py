#!/usr/bin/env python3
"""Runs each command of the built server on the largest catalog that a database may have: one chain
of 50,000 pieces with the longest names. Then it kills the server, and picks the restore up again.
Last, it lets such catalogs expire."""
import os
import socket
import subprocess
import time
from concurrent.futures import ThreadPoolExecutor
from contextlib import suppress

PIECES = 50_000
CLIENTS = 100
DB = "d" * 128


def start_server():
    command = [os.environ["PROGRAM"], "--port", os.environ["PORT"], "--data", "data"]
    server = subprocess.Popen(command, stdout=subprocess.PIPE)
    assert server.stdout.readline().startswith(b"listening")
    return server


class Console:
    def __init__(self):
        connection = socket.create_connection(("127.0.0.1", int(os.environ["PORT"])), timeout=60)
        self.stream = connection.makefile("rw")
        assert self.stream.readline().startswith("OK ready:")

    def send(self, request, expected):
        print(request, file=self.stream, flush=True)
        lines = [self.stream.readline()]
        while lines[-1].startswith("  "):
            lines.append(self.stream.readline())
        assert lines[-1].startswith(expected), (request, lines[-1])
        return "".join(lines)

    def timed(self, verb, arguments, expected):
        began = time.monotonic()
        reply = self.send(f"{verb} {DB} {arguments}", expected)
        print(f"{verb}: {time.monotonic() - began:.3f} s")
        return reply


def name(n):
    return str(n).zfill(128)


def as_of(n):
    return time.strftime("%Y-%m-%dT%H:%M:%SZ", time.gmtime(300 * n))


def piece(n):
    if n == 0:
        return f"FULL {name(n)} 0 {as_of(n)} 30d"
    return f"LOG {name(n)} {10 * n - 9} {10 * n} {as_of(n)} 30d"


def small_piece(n):
    return f"LOG log{n} {n} {n} {as_of(n)} 1m" if n else f"FULL full 0 {as_of(n)} 1m"


def base_or_partial(n):
    """The first half are full backups, and each is the base of a partial one in the second."""
    kind = f"FULL {name(n)}" if n < PIECES // 2 else f"PARTIAL {name(n)} {name(n - PIECES // 2)}"
    return f"{kind} {n} {as_of(n)} 30d"


def data_size():
    size = 0
    for entry in os.scandir("data"):
        with suppress(FileNotFoundError):  # An old log may be removed at any time.
            size += entry.stat().st_size
    return size


def fill(database, describe):
    def add_share(client):
        console = Console()
        for n in range(client, PIECES, CLIENTS):
            console.send(f"ADD {database} {describe(n)}", "OK added:")

    with ThreadPoolExecutor(CLIENTS) as pool:
        list(pool.map(add_share, range(CLIENTS)))


def forget_before(console, database, moment, count, left):
    began = time.monotonic()
    expected = f"OK forgotten: {count} pieces. {database} has {left} left.\n"
    reply = console.send(f"FORGET {database} BEFORE {moment}", expected)
    seconds = time.monotonic() - began
    print(f"FORGET of {count}: {seconds:.3f} s")
    assert seconds < 10
    return reply


server = start_server()
try:
    fill(DB, piece)
    ann = Console()
    ann.timed("ADD", piece(PIECES), "ERR full:")
    assert "50000 pieces" in ann.send("DATABASES", "OK listed:").replace(",", "")
    ann.timed("LIST", name(PIECES // 2), "OK more:")
    plan = ann.timed("PLAN", "BEFORE #499985", "OK proposed:")
    assert f"50000. Replay log {name(PIECES - 1)} from #499981 through #499984 and STOP" in plan
    assert len(plan.splitlines()) == 44
    ann.timed("CONFIRM", 1, "OK step:")
    ann.timed("DONE", name(0), "OK step:")
    assert "through #499980 (" in ann.timed("DAMAGED", name(PIECES - 1), "OK earlier:")
    ann.timed("SETTLE", 2, "OK step:")
    ann.timed("DONE", name(1), "OK step:")

    # Steps mustn't fill the disk. This leaves room for the store to rewrite its log meanwhile.
    size = data_size()
    for n in range(2, 52):
        step = ann.send(f"DONE {DB} {name(n)}", "OK step:")
    growth = data_size() - size
    assert growth < 150_000_000, f"50 steps took {growth} bytes of disk"

    server.kill()
    server.wait()
    server = start_server()
    bob = Console()
    assert bob.timed("STATUS", "", "OK step:") == step
    bob.timed("READABLE", name(PIECES - 1), "OK readable:")
    bob.timed("REPLAN", "", "OK proposed:")

    # A quicker log takes the place of the step in hand.
    bob.timed("FORGET", name(PIECES - 1), "ERR needed:")
    bob.timed("DAMAGED", name(PIECES - 1), "OK earlier:")
    bob.timed("FORGET", name(PIECES - 1), "OK forgotten:")
    bob.timed("ADD", piece(53).replace(f"{name(53)} 521", "quick 511"), "OK added:")
    assert f"UNBEGUN {DB} {name(52)}" in bob.timed("REPLAN", "", "OK earlier:")
    bob.timed("SETTLE", 5, "ERR step:")
    assert "Replay log quick from #511 " in bob.timed("UNBEGUN", name(52), "OK earlier:")

    # The moment moves back past what's loaded, into a log, and then to the far end again.
    assert f"from {name(11)} is, or may be, past" in bob.timed("MOVE", "AT #100", "OK proposed:")
    bob.timed("MOVE", "AT #525", "OK proposed:")
    bob.timed("CONFIRM", 8, "OK step:")
    bob.timed("DONE", "quick", "OK finished:")
    plan = bob.timed("MOVE", "BEFORE #499975", "OK proposed:")
    assert " from #526 through #530 (" in plan and "If anything has been written" in plan
    assert f"Replay log {name(PIECES - 2)} from #499971 through #499974 and STOP" in plan
    bob.timed("CONFIRM", 9, "OK step:")

    # The further replay is reported as damaged, and that's taken back.
    assert "It STARTS OVER" in bob.timed("DAMAGED", "quick", "OK proposed:")
    assert "loaded only through #525." in bob.timed("DONE", "quick", "ERR order:")
    assert " from #526 through #530 (" in bob.timed("READABLE", "quick", "OK proposed:")
    assert "stop any load of quick" in bob.timed("MOVE", "AT #100", "OK proposed:")

    bob.timed("MOVE", "BEFORE #499985", "OK earlier:")

    bob.timed("RESTART", "", "OK earlier:")
    assert "being restored" in bob.send("DATABASES", "OK listed:")
    bob.timed("PLAN", "AT #10", "ERR busy:")
    bob.timed("FORGET", name(PIECES - 2), "ERR needed:")
    bob.timed("FORGET", "BEFORE #500000", "ERR needed:")
    assert "partly overwritten" in bob.timed("CANCEL", "", "OK canceled:")
    bob.timed("FORGET", name(PIECES - 2), "OK forgotten:")

    # The older half expires while a plan uses the newer half, and then the rest does.
    bob.timed("ADD", f"FULL half 250000 {as_of(25_000)} 1m", "OK added:")
    assert "It takes 24,998 steps" in bob.timed("PLAN", "AT #499970", "OK proposed:")
    forget_before(bob, DB, as_of(25_000), "25,001", "24,999")
    bob.timed("CANCEL", "", "OK canceled:")
    forget_before(bob, DB, "#500000", "24,999", "0")

    # Only the last piece shows that a plan of all the others reaches its moment.
    fill(DB, piece)
    bob.timed("FORGET", name(PIECES - 1), "OK forgotten:")
    quiet = f"FULL quiet {10 * (PIECES - 2)} {as_of(PIECES)} 1m"
    bob.timed("ADD", quiet, "OK added:")
    assert "It takes 49,999 steps" in bob.timed("PLAN", f"AT {as_of(PIECES - 1)}", "OK proposed:")
    assert " is off." in bob.timed("FORGET", "quiet", "OK earlier:")
    bob.timed("ADD", quiet, "OK added:")
    bob.timed("CANCEL", "", "OK canceled:")
    forget_before(bob, DB, "#500000", "50,000", "0")

    fill(DB, base_or_partial)
    kept = forget_before(bob, DB, "#26000", "2,000", "48,000")
    assert kept.startswith("  24,000 old full backups") and f"oldest is {name(1000)}." in kept
    forget_before(bob, DB, "#50000", "48,000", "0")

    fill("big", small_piece)
    forget_before(bob, "big", "#49000", "49,000", "1,000")

    server.kill()
    server.wait()
    server = start_server()
    bob = Console()
    assert bob.send("DATABASES", "OK listed:") == "  big: 1,000 pieces\nOK listed: That's all.\n"

    server.terminate()
    assert bob.stream.readline().startswith("ERR closing:")
    assert server.wait(30) == 0
finally:
    server.kill()
