#!/usr/bin/env python3
"""41,000 stations are declared while the teams report and every desk keeps asking."""
import threading
import time
from concurrent.futures import ThreadPoolExecutor
from support.broker import Client, figures, running
from support.national import COLUMNS, POSTED, REGIONS, STATIONS, configure_nation, stations_in

CONNECTIONS, PADDED_EVERY = 20, 3
is_over = threading.Event()


def declared_at(station):
    first, *rest = POSTED[station]
    return [first + (0 if station % PADDED_EVERY else 100), *rest]


def send_share(name, first):
    """Sends a share of one team's reports, or of the declarations. Returns how long each took."""
    client, waits = Client(name), []
    for station in range(first, STATIONS, CONNECTIONS):
        if name == "esi":
            request = f"DECLARE s{station} 1 {figures(COLUMNS, declared_at(station))}"
        else:
            request = f"REPORT s{station} o{name} {name} p{name} {figures(COLUMNS, POSTED[station])}"
        began = time.monotonic()
        client.ask(request)
        waits.append(time.monotonic() - began)
    return waits


def listed(desk, region, check):
    """Returns the lines on all of a list's pages."""
    lines, after = [], ""
    while True:
        *_, count, more = desk.ask(f"LIST r{region} {check} {after}").split()
        lines += [desk.read() for _ in range(int(count.removeprefix("lines=")))]
        if more == "more=no":
            return lines
        after = lines[-1].split()[0].removeprefix("station=")


def keep_asking(region):
    """Whenever it's asked, an audit has every station, and its sums differ by just the padding."""
    desk = Client(f"r{region}")
    while not is_over.wait(0.25):
        counts, confirmed, declared = desk.ask(f"AUDIT r{region}").split(" | ")
        everything, *by_check = [int(word.split("=")[1]) for word in counts.split()[2:]]
        assert everything == sum(by_check) == len(stations_in(region)), counts
        assert int(declared.split("total=")[1]) - int(confirmed.split("total=")[1]) == 100 * by_check[1]
        names = [line.split()[0] for line in listed(desk, region, "differs")]
        assert names == sorted(set(names))


def summed(tallies):
    return figures(COLUMNS, [sum(column) for column in zip(*tallies)])


def check_region(region):
    desk, stations = Client(f"r{region}"), stations_in(region)
    padded = sorted((station for station in stations if station % PADDED_EVERY == 0), key=str)
    assert desk.ask(f"AUDIT r{region}") == (
        f"OK region=r{region} all={len(stations)} matches={len(stations) - len(padded)}"
        f" differs={len(padded)} unverified=0 undeclared=0 waiting=0"
        f" | confirmed : {summed(POSTED[n] for n in stations)} | declared : {summed(map(declared_at, stations))}"
    )
    assert listed(desk, region, "differs") == [
        f"station=s{n} version=1 | confirmed : {summed([POSTED[n]])} | declared : {summed([declared_at(n)])}"
        for n in padded
    ]

    latest = len(stations) + len(padded)
    assert desk.ask("FOLLOW 0") == f"OK following latest={latest}"
    notices = [desk.read().split() for _ in range(latest)]
    assert sorted(words[2] for words in notices if words[1] == "MISMATCH") == [f"station=s{n}" for n in padded]


configure_nation(["a", "b"])

with ThreadPoolExecutor(REGIONS + 3 * CONNECTIONS) as pool, running("data"):
    desks = pool.map(keep_asking, range(REGIONS))
    try:
        shares = [pool.submit(send_share, name, n) for name in ["a", "b", "esi"] for n in range(CONNECTIONS)]
        waits = [share.result() for share in shares]
    finally:
        is_over.set()
    list(desks)

report_waits = sorted(wait for share in waits[:2 * CONNECTIONS] for wait in share)
slow_wait = report_waits[len(report_waits) * 99 // 100]
assert slow_wait < 1, f"one report in a hundred took over {slow_wait:.2f} s"

# The broker was killed, and has to come back with everything.
with running("data"):
    for region in range(REGIONS):
        check_region(region)
