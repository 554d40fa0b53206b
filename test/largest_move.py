#!/usr/bin/env python3
"""One start moves the most stations, with the most columns and the longest names, and another
moves them back. The first argument, if any, is how many are confirmed and differ."""
import sys
import time
from concurrent.futures import ThreadPoolExecutor
from support.broker import Client, configure, figures, long_name, running

STATIONS, CONNECTIONS = 100_000, 50
DIFFERING = int(sys.argv[1]) if sys.argv[1:] else 25_000  # Their moves save well over 64 MB.

columns, teams = [long_name(f"c{n}") for n in range(32)], [long_name(f"t{n}") for n in range(2)]
stations = [long_name(f"s{n:06}") for n in range(STATIONS)]
first, second = long_name("r0"), long_name("r1")


def confirmed(times=1):
    return figures(columns, [31_000_000 * times] * 32)


def declared(times=1):
    return figures(columns, [30_000_000 * times] * 32)


def fill(start):
    clients, checker = {team: Client(team) for team in teams}, Client("esi")
    for code in stations[start:DIFFERING:CONNECTIONS]:
        for team, client in clients.items():
            client.ask(f"REPORT {code} {team} {team} {team} {confirmed()}", "OK recorded")
        checker.ask(f"DECLARE {code} 1 {declared()}", "OK declared version=1 check=differs")


def check_region(region, has_stations, notices):
    desk = Client(region)
    count, differing = (STATIONS, DIFFERING) if has_stations else (0, 0)
    assert desk.ask(f"TOTAL {region}") == f"OK region={region} stations={differing} : {confirmed(differing)}"
    assert desk.ask(f"AUDIT {region}") == (
        f"OK region={region} all={count} matches=0 differs={differing} unverified=0 undeclared=0"
        f" waiting={count - differing} | confirmed : {confirmed(differing)} | declared : {declared(differing)}"
    )
    desk.ask(f"FOLLOW {notices - 2}", f"OK following latest={notices}")
    headlines = ["CONFIRMED", "MISMATCH"] if has_stations else ["WITHDRAWN", "LAPSED"]
    assert [desk.read().split()[1] for _ in range(2)] == headlines


def move_all(old, new):
    configure(columns, {old: [], new: stations}, teams)
    began = time.monotonic()
    with open("log", "w") as log, running("data", stderr=log):
        took = time.monotonic() - began
    assert took < 60 * DIFFERING / 25_000, f"the start took {took:.0f} s"
    with open("log") as log:
        moves = [line for line in log if "moved" in line]
    # The log puts a long name in quotes.
    assert moves == [f'moved station "{code}" from "{old}" to "{new}"\n' for code in stations]


configure(columns, {first: stations}, teams)
with ThreadPoolExecutor(CONNECTIONS) as pool, running("data"):
    list(pool.map(fill, range(CONNECTIONS)))

# Each broker is killed, and the next has to come back with everything.
move_all(first, second)
with running("data"):
    check_region(first, has_stations=False, notices=4 * DIFFERING)
    check_region(second, has_stations=True, notices=2 * DIFFERING)

move_all(second, first)
with running("data"):
    check_region(first, has_stations=True, notices=6 * DIFFERING)
    check_region(second, has_stations=False, notices=4 * DIFFERING)
