#!/usr/bin/env python3
"""A client whose input ends, as when it's piped into `nc -N`, still gets all that it asked for."""
import socket
from support.broker import Client, configure, running


def piped(name, requests):
    """Sends the requests and then the end of input, and returns every line that comes back."""
    client = Client(name)
    client.socket.sendall(requests.encode())
    client.socket.shutdown(socket.SHUT_WR)
    return client.lines.read().splitlines()


configure(["red"], {"volta": [f"v{n}" for n in range(40)]}, ["a", "b"])

with running("data"):
    for team in "ab":
        piped(team, "".join(f"REPORT v{n} o{team} {team} p{team} red=7 total=7\n" for n in range(40)))
    Client("a").ask("REPORT v0 yaw a p3 red=8 total=8")

    last = piped("volta", "FOLLOW 0\n")[-1]
    assert last.startswith("41 DISPUTED station=v0 "), last
