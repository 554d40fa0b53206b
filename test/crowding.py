#!/usr/bin/env python3
"""One token can't take every connection that the machine allows, and so lock out a desk."""
import resource
from support.broker import Client, configure, running

ATTEMPTS = 600

configure(["red"], {"volta": ["v1"]}, ["a", "b"])
_, most_files = resource.getrlimit(resource.RLIMIT_NOFILE)
resource.setrlimit(resource.RLIMIT_NOFILE, (most_files, most_files))

with running("data", open_files=512):
    crowd = [Client("a", expected="") for _ in range(ATTEMPTS)]  # Even those refused stay open.
    Client("volta").ask("FOLLOW 0")
    Client("b").ask("REPORT v1 kofi b p2 red=7 total=7")

    assert [client.greeting for client in crowd[:200]] == ["OK team=a"] * 200
    assert all(client.greeting.startswith("ERR busy") for client in crowd[200:])
    crowd[0].ask("REPORT v1 ama a p1 red=7 total=7", "OK recorded report=2")
