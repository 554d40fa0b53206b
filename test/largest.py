#!/usr/bin/env python3
"""Every command at the limits: the most stations, columns and reports, with the longest names."""
from support.broker import Client, configure, running


def name(prefix, number):
    return f"{prefix}{number}-".ljust(64, "x")


columns = [name("c", n) for n in range(32)]
region, station = name("r", 0), name("s", 0)
configure(columns, {region: [name("s", n) for n in range(100_000)]}, [name("t", n) for n in range(257)])


def report(number, count, expected):
    """Sends a report from a voice of its own. Only a count of 31,000,000 adds up."""
    team = name("t", number)
    parts = " ".join(f"{column}={count}" for column in columns)
    request = f"REPORT {station} {name('o', number)} {team} {name('p', number)} {parts} total=992000000"
    Client(team).ask(request, expected)


with running("data"):
    for number in range(256):
        report(number, 31_000_000 if number < 2 else 1_000_000_001 - number, "OK recorded")
    report(256, 0, "ERR station_full")

with running("data"):
    checker = Client("esi")
    assert checker.ask(f"SHOW {station}").endswith("status=confirmed reports=256")
    for number in range(1, 257):
        assert checker.read().startswith(f"report={number} stands=yes voice={number} ")

    assert checker.ask(f"TOTAL {region}").endswith("total=992000000")
    checker.ask(f"RETRACT {station} 1", "OK retracted report=1 status=pending")
    checker.ask("FOLLOW 0", "OK following latest=509")
    headlines = [checker.read().split()[1] for _ in range(509)]
    assert headlines == ["UNBALANCED", "DISAGREEMENT"] * 254 + ["RETRACTED"]

    desk = Client(region)
    desk.ask("FOLLOW 0", "OK following latest=2")
    assert [desk.read().split()[1] for _ in range(2)] == ["CONFIRMED", "WITHDRAWN"]

    for number in range(1, 257):
        checker.ask(f"STRIKE {station} {number}", f"OK struck report={number} status=pending")
        assert checker.read().startswith(f"{509 + number} STRUCK ")
