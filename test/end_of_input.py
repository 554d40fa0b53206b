#!/usr/bin/env python3
"""A client whose input ends, as when it's piped into `nc -N`, still gets all that it asked for."""
import itertools
import socket
from support.broker import Client, configure, running

STATIONS = 1_000
COLUMNS = [f"party-{n}-".ljust(64, "x") for n in range(32)]  # A feed won't fit in a socket's buffers.


def piped(name, requests):
    """Sends the requests and then the end of input, and returns every line that comes back."""
    client = Client(name)
    client.socket.sendall(requests.encode())
    client.socket.shutdown(socket.SHUT_WR)
    return client.lines.read().splitlines()


def report_all(team, count):
    tally = " ".join(f"{column}={count}" for column in COLUMNS) + f" total={count * len(COLUMNS)}"
    reports = "".join(f"REPORT v{n} o{team} {team} p{team} {tally}\n" for n in range(STATIONS))

    # A line that was cut off isn't run, since its last number may be short of a digit.
    replies = piped(team, f"{reports}RETRACT v0 1")
    assert len(replies) == STATIONS and all(reply.startswith("OK recorded") for reply in replies)


configure(COLUMNS, {"volta": [f"v{n}" for n in range(STATIONS)]}, ["a", "b", "c"])

with running("data"):
    for team, count in [("a", 7), ("b", 7), ("c", 8)]:
        report_all(team, count)

    lines = piped("volta", "LIST volta waiting\n" * 20)
    assert len(lines) == 20 * 501 and lines.count("OK region=volta check=waiting lines=500 more=yes") == 20

    for name, latest in [("volta", 2 * STATIONS), ("esi", STATIONS)]:
        listener = Client(name)
        listener.ask("FOLLOW 0", f"OK following latest={latest}")
        feed = [listener.read() for _ in range(latest)]

        for behind, rest in itertools.product([0, 1, 32, 33, 65, latest], ["", "TOTAL volta\n", "TOT"]):
            lines = piped(name, f"FOLLOW {latest - behind}\n{rest}")
            notices = [line for line in lines if not line.startswith("OK ")]
            assert notices == feed[latest - behind:], f"{name} got {len(notices)} of {behind} notices"
            assert len(lines) - len(notices) == 1 + rest.count("\n")
