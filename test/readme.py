#!/usr/bin/env python3
"""Types README.md's examples at the built server, in order, and expects just the replies shown."""
import re
from pathlib import Path

from console import Console, Server

readme = (Path(__file__).parent.parent / "README.md").read_text()
blocks = re.findall(r"(?m)(?:^    .*\n)+", readme)
session = "".join(re.sub(r"(?m)^    ", "", block) for block in blocks if "    > " in block)
greeting, *exchanges = re.split(r"(?m)^> ", session)
assert exchanges

with Server():
    console = Console()
    assert console.greeting == greeting
    for exchange in exchanges:
        request, shown = exchange.split("\n", 1)
        reply = console.send(request)
        assert reply == shown, (request, reply)
