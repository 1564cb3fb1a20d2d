#!/usr/bin/env python3
"""Carries on with a data folder from the last build before MOVE, whose chains had no stops.

It has two databases, each with README.md's sun, thu and fri. The restore of shop to just before
#3712 is finished, and that of blog to 2027-01-08T02:00:00Z has fri in hand."""
import os
import socket
import subprocess
from pathlib import Path
from zipfile import ZipFile

os.umask(0o077)
ZipFile(Path(__file__).parent / "samples/before_move.zip").extractall("data")

command = [os.environ["PROGRAM"], "--port", os.environ["PORT"], "--data", "data"]
server = subprocess.Popen(command, stdout=subprocess.PIPE)


def send(request, expected):
    print(request, file=stream, flush=True)
    lines = [stream.readline()]
    while lines[-1].startswith("  "):
        lines.append(stream.readline())
    assert expected in "".join(lines), (request, lines)


try:
    assert server.stdout.readline().startswith(b"listening")
    connection = socket.create_connection(("127.0.0.1", int(os.environ["PORT"])), timeout=60)
    stream = connection.makefile("rw")
    assert stream.readline().startswith("OK ready:")

    send("STATUS shop", "OK finished: shop is restored through #3711, as requested.")
    send("STATUS blog", "3. Replay log fri from #3001 through 2027-01-08T02:00:00Z and STOP there")

    send("MOVE shop AT #3800", "Replay log fri from #3712 through #3800 and STOP there")
    send("STATUS shop", "If anything has been written to shop since it was restored")
    send("CONFIRM shop 3", "OK step:")
    send("DONE shop fri", "OK finished: shop is restored through #3800, as requested.")

    send("MOVE blog AT #4000", "That step still ends at 2027-01-08T02:00:00Z")
    send("CONFIRM blog 4", "ERR step:")
    send("DAMAGED blog fri", "OK earlier:")
    send("READABLE blog fri", "That step still ends at 2027-01-08T02:00:00Z")
    send("DONE blog fri", "Replay log fri from just after 2027-01-08T02:00:00Z through #4000 (")
finally:
    server.kill()
