#!/usr/bin/env python3
"""Runs each command of the built server on the largest catalog that a database may have: one chain
of 50,000 pieces with the longest names. Each scenario gets its own server, on a copy of that."""
import os
import shutil
import time
from concurrent.futures import ThreadPoolExecutor
from contextlib import suppress

from console import Console, Server

PIECES = 50_000
LAST = PIECES - 1
CLIENTS = 100
DB = "d" * 128


def name(n):
    return str(n).zfill(128)


def as_of(n):
    return time.strftime("%Y-%m-%dT%H:%M:%SZ", time.gmtime(300 * n))


def piece(n):
    """Piece 0 is a full backup, and each other is a log of ten transactions that ends at 10n."""
    if n == 0:
        return f"FULL {name(n)} 0 {as_of(n)} 30d"
    return f"LOG {name(n)} {10 * n - 9} {10 * n} {as_of(n)} 30d"


def small_piece(n):
    return f"LOG log{n} {n} {n} {as_of(n)} 1m" if n else f"FULL full 0 {as_of(n)} 1m"


def base_or_partial(n):
    """The first half are full backups, and each is the base of a partial one in the second."""
    kind = f"FULL {name(n)}" if n < PIECES // 2 else f"PARTIAL {name(n)} {name(n - PIECES // 2)}"
    return f"{kind} {n} {as_of(n)} 30d"


def data_size():
    size = 0
    for entry in os.scandir("data"):
        with suppress(FileNotFoundError):  # An old log may be removed at any time.
            size += entry.stat().st_size
    return size


def fill(database, describe):
    def add_share(client):
        console = Console()
        for n in range(client, PIECES, CLIENTS):
            console.send(f"ADD {database} {describe(n)}", "OK added:")

    with ThreadPoolExecutor(CLIENTS) as pool:
        list(pool.map(add_share, range(CLIENTS)))


class Technician:
    """Times each command, and keeps the number of the latest plan."""

    def __init__(self, server):
        self.server = server
        self.console = Console()
        self.plan = 0

    def timed(self, verb, arguments, expected):
        began = time.monotonic()
        reply = self.console.send(f"{verb} {DB} {arguments}", expected)
        print(f"  {verb}: {time.monotonic() - began:.3f} s")
        if expected in ("OK proposed:", "OK earlier:"):
            self.plan += 1
            assert reply.endswith(f" {DB} {self.plan}\n"), reply
        return reply

    def load(self, numbers):
        """Reports these pieces as done, and returns the step that comes next."""
        return [self.console.send(f"DONE {DB} {name(n)}", "OK step:") for n in numbers][-1]

    def begin(self, moment):
        """Confirms a plan, and loads pieces 0 through 51, which end at #510."""
        self.timed("PLAN", moment, "OK proposed:")
        self.timed("CONFIRM", self.plan, "OK step:")
        self.load(range(52))

    def add_shortcut(self):
        """Swaps the last piece for a log called quick, which does the work of pieces 52 and 53."""
        self.timed("FORGET", name(LAST), "OK forgotten:")
        self.timed("ADD", f"LOG quick 511 530 {as_of(53)} 30d", "OK added:")

    def expire(self, moment, count, left, database=DB):
        began = time.monotonic()
        expected = f"OK forgotten: {count:,} pieces. {database} has {left:,} left.\n"
        reply = self.console.send(f"FORGET {database} BEFORE {moment}", expected)
        seconds = time.monotonic() - began
        print(f"  FORGET of {count:,}: {seconds:.3f} s")
        assert seconds < 10
        return reply

    def survive_crash(self):
        self.server.kill()
        self.server.start()
        self.console = Console()


def list_a_full_catalog(ann):
    ann.timed("ADD", piece(PIECES), "ERR full:")
    assert "50,000 pieces" in ann.console.send("DATABASES", "OK listed:")
    ann.timed("LIST", name(PIECES // 2), "OK more:")


def follow_a_plan_through_damage_and_a_crash(ann):
    plan = ann.timed("PLAN", "BEFORE #499985", "OK proposed:")
    assert f"50000. Replay log {name(LAST)} from #499981 through #499984 and STOP" in plan
    assert len(plan.splitlines()) == 44
    ann.timed("CONFIRM", ann.plan, "OK step:")
    ann.timed("DONE", name(0), "OK step:")
    assert "through #499980 (" in ann.timed("DAMAGED", name(LAST), "OK earlier:")
    ann.timed("SETTLE", ann.plan, "OK step:")
    ann.timed("DONE", name(1), "OK step:")

    # Steps mustn't fill the disk. This leaves room for the store to rewrite its log meanwhile.
    size = data_size()
    step = ann.load(range(2, 52))
    growth = data_size() - size
    assert growth < 150_000_000, f"50 steps took {growth} bytes of disk"

    ann.survive_crash()
    assert ann.timed("STATUS", "", "OK step:") == step
    ann.timed("READABLE", name(LAST), "OK readable:")
    ann.timed("REPLAN", "", "OK proposed:")


def replace_the_step_in_hand(ann):
    ann.begin("BEFORE #499985")
    ann.timed("FORGET", name(LAST), "ERR needed:")
    ann.timed("DAMAGED", name(LAST), "OK earlier:")
    ann.add_shortcut()
    assert f"UNBEGUN {DB} {name(52)}" in ann.timed("REPLAN", "", "OK earlier:")
    ann.timed("SETTLE", ann.plan, "ERR step:")
    assert "Replay log quick from #511 " in ann.timed("UNBEGUN", name(52), "OK earlier:")


def move_back_into_a_log_and_then_to_the_far_end(ann):
    ann.add_shortcut()
    ann.begin("BEFORE #499975")
    assert f"from {name(11)} is, or may be, past" in ann.timed("MOVE", "AT #100", "OK proposed:")
    ann.timed("UNBEGUN", "quick", "OK proposed:")
    ann.timed("MOVE", "AT #525", "OK proposed:")
    ann.timed("CONFIRM", ann.plan, "OK step:")
    ann.timed("DONE", "quick", "OK finished:")
    plan = ann.timed("MOVE", "BEFORE #499975", "OK proposed:")
    assert " from #526 through #530 (" in plan and "If anything has been written" in plan
    assert f"Replay log {name(LAST - 1)} from #499971 through #499974 and STOP" in plan
    ann.timed("CONFIRM", ann.plan, "OK step:")


def take_back_a_report_on_a_further_replay(ann):
    ann.add_shortcut()
    ann.begin("AT #525")
    ann.timed("DONE", "quick", "OK finished:")
    ann.timed("MOVE", "BEFORE #499975", "OK proposed:")
    ann.timed("CONFIRM", ann.plan, "OK step:")

    assert "It STARTS OVER" in ann.timed("DAMAGED", "quick", "OK proposed:")
    assert "loaded only through #525." in ann.timed("DONE", "quick", "ERR order:")
    assert " from #526 through #530 (" in ann.timed("READABLE", "quick", "OK proposed:")
    assert "stop any load of quick" in ann.timed("MOVE", "AT #100", "OK proposed:")


def restart_and_cancel(ann):
    ann.add_shortcut()
    ann.begin("BEFORE #499975")
    ann.timed("MOVE", "BEFORE #499985", "OK earlier:")
    ann.timed("RESTART", "", "OK earlier:")
    assert "being restored" in ann.console.send("DATABASES", "OK listed:")
    ann.timed("PLAN", "AT #10", "ERR busy:")
    ann.timed("FORGET", name(LAST - 1), "ERR needed:")
    ann.timed("FORGET", "BEFORE #500000", "ERR needed:")
    assert "partly overwritten" in ann.timed("CANCEL", "", "OK canceled:")
    ann.timed("FORGET", name(LAST - 1), "OK forgotten:")


def expire_the_half_that_a_plan_leaves_out(ann):
    ann.timed("FORGET", name(LAST), "OK forgotten:")
    ann.timed("ADD", f"FULL half 250000 {as_of(25_000)} 1m", "OK added:")
    assert "It takes 24,998 steps" in ann.timed("PLAN", "AT #499970", "OK proposed:")
    ann.expire(as_of(25_000), count=25_000, left=25_000)
    ann.timed("CANCEL", "", "OK canceled:")
    ann.expire("#500000", count=25_000, left=0)


def forget_all_that_shows_a_plan_to_reach_its_moment(ann):
    ann.timed("FORGET", name(LAST), "OK forgotten:")
    quiet = f"FULL quiet {10 * (LAST - 1)} {as_of(PIECES)} 1m"
    ann.timed("ADD", quiet, "OK added:")
    assert "It takes 49,999 steps" in ann.timed("PLAN", f"AT {as_of(LAST)}", "OK proposed:")
    assert " is off." in ann.timed("FORGET", "quiet", "OK earlier:")
    ann.timed("ADD", quiet, "OK added:")
    ann.timed("CANCEL", "", "OK canceled:")
    ann.expire("#500000", count=PIECES, left=0)


def keep_the_bases_that_are_still_needed(ann):
    ann.expire("#500000", count=PIECES, left=0)
    fill(DB, base_or_partial)
    kept = ann.expire("#26000", count=2_000, left=48_000)
    assert kept.startswith("  24,000 old full backups") and f"oldest is {name(1000)}." in kept
    ann.expire("#50000", count=48_000, left=0)


def expire_and_then_crash_and_shut_down(ann):
    ann.expire("#500000", count=PIECES, left=0)
    fill("big", small_piece)
    ann.expire("#49000", count=49_000, left=1_000, database="big")

    ann.survive_crash()
    assert ann.console.send("DATABASES") == "  big: 1,000 pieces\nOK listed: That's all.\n"

    ann.server.process.terminate()
    assert ann.console.read_reply().startswith("ERR closing:")
    assert ann.server.process.wait(30) == 0


SCENARIOS = [
    list_a_full_catalog,
    follow_a_plan_through_damage_and_a_crash,
    replace_the_step_in_hand,
    move_back_into_a_log_and_then_to_the_far_end,
    take_back_a_report_on_a_further_replay,
    restart_and_cancel,
    expire_the_half_that_a_plan_leaves_out,
    forget_all_that_shows_a_plan_to_reach_its_moment,
    keep_the_bases_that_are_still_needed,
    expire_and_then_crash_and_shut_down,
]

with Server("filled"):
    fill(DB, piece)

for scenario in SCENARIOS:
    print(scenario.__name__)
    shutil.copytree("filled", "data")
    with Server("data") as server:
        scenario(Technician(server))
    shutil.rmtree("data")
