#!/usr/bin/env python3
"""Carries on with a data folder from the last build before MOVE, whose chains had no stops.

It has two databases, each with README.md's sun, thu and fri. The restore of shop to just before
#3712 is finished, and that of blog to 2027-01-08T02:00:00Z has fri in hand."""
import os
from pathlib import Path
from zipfile import ZipFile

from console import Console, Server

os.umask(0o077)
ZipFile(Path(__file__).parent / "samples/before_move.zip").extractall("data")


def expect(request, text):
    reply = console.send(request)
    assert text in reply, (request, reply)


with Server():
    console = Console()
    expect("STATUS shop", "OK finished: shop is restored through #3711, as requested.")
    step = "3. Replay log fri from #3001 through 2027-01-08T02:00:00Z and STOP there"
    expect("STATUS blog", step)

    expect("MOVE shop AT #3800", "Replay log fri from #3712 through #3800 and STOP there")
    expect("STATUS shop", "If anything has been written to shop since it was restored")
    expect("CONFIRM shop 3", "OK step:")
    expect("DONE shop fri", "OK finished: shop is restored through #3800, as requested.")

    expect("MOVE blog AT #4000", "That step still ends at 2027-01-08T02:00:00Z")
    expect("CONFIRM blog 4", "ERR step:")
    expect("DAMAGED blog fri", "OK earlier:")
    expect("READABLE blog fri", "That step still ends at 2027-01-08T02:00:00Z")
    expect("DONE blog fri", "Replay log fri from just after 2027-01-08T02:00:00Z through #4000 (")
