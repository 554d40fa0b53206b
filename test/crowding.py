#!/usr/bin/env python3
"""One token can't take every connection that the machine allows, and so lock out a desk."""
import resource
import socket
import struct
import time
from support.broker import Client, configure, running

ATTEMPTS = 600


def reset(client):
    client.socket.setsockopt(socket.SOL_SOCKET, socket.SO_LINGER, struct.pack("ii", 1, 0))
    client.lines.close()
    client.socket.close()


def sign_in_soon(name):
    """Allows a moment for the broker to notice that another connection has ended."""
    deadline = time.monotonic() + 10
    while (client := Client(name, expected="")).greeting.startswith("ERR busy"):
        assert time.monotonic() < deadline, f"{name}'s place didn't come back"
        time.sleep(0.05)
    assert client.greeting.startswith("OK"), client.greeting
    return client


configure(["red"], {"volta": ["v1"]}, ["a", "b"])
_, most_files = resource.getrlimit(resource.RLIMIT_NOFILE)
resource.setrlimit(resource.RLIMIT_NOFILE, (most_files, most_files))

with running("data", open_files=512):
    crowd = [Client("a", expected="") for _ in range(ATTEMPTS)]  # Even those refused stay open.
    Client("volta").ask("FOLLOW 0")
    Client("b").ask("REPORT v1 kofi b p2 red=7 total=7")

    assert [client.greeting for client in crowd[:200]] == ["OK team=a"] * 200
    assert all(client.greeting.startswith("ERR busy") for client in crowd[200:])
    crowd[0].ask("REPORT v1 ama a p1 red=7 total=7", "OK recorded report=2")

# A connection that's closed by the broker, or reset by its client, gives its place back.
with running("data", "--connections-per-name", "2"):
    for name, request in [("a", "RETRACT v1 2"), ("volta", "FOLLOW 0")]:
        first, second = Client(name), Client(name)
        assert Client(name, expected="ERR busy").read() == ""

        first.ask("HELLO", "ERR unknown_command")
        second.ask(request)
        reset(second)
        newcomers = [Client(name), sign_in_soon(name)]
        Client(name, expected="ERR busy")
