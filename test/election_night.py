#!/usr/bin/env python3
"""An election the size of Ghana's, with 200 connections reporting at once while the desks listen."""
from concurrent.futures import ThreadPoolExecutor
from support.broker import Client, figures, running
from support.national import COLUMNS, POSTED, REGIONS, STATIONS, configure_nation, stations_in

PAIRS_OF_TEAMS, DISPUTED_EVERY = 100, 51


def report_share(team):
    client = Client(f"t{team}")
    for station in range(team // 2, STATIONS, PAIRS_OF_TEAMS):
        client.ask(f"REPORT s{station} o{team} t{team} p{team} {figures(COLUMNS, POSTED[station])}")


def dispute_some():
    client = Client("late")
    for station in range(0, STATIONS, DISPUTED_EVERY):
        first, second, *rest = POSTED[station]
        client.ask(f"REPORT s{station} yaw late photo {figures(COLUMNS, [second, first, *rest])}")


def follow(region):
    """Checks each notice's total against the desk's own sum, and returns the last."""
    stations = stations_in(region)
    undisputed = {station for station in stations if station % DISPUTED_EVERY}
    desk = Client(f"r{region}")
    desk.ask("FOLLOW 0")
    held, sums = set(), [0] * len(COLUMNS)
    for number in range(1, 2 * len(stations) - len(undisputed) + 1):
        line = desk.read()
        station = int(line.split()[2].removeprefix("station=s"))
        headline, sign = ("DISPUTED", -1) if station in held else ("CONFIRMED", 1)
        parts = POSTED[station]
        held ^= {station}
        sums = [so_far + sign * part for so_far, part in zip(sums, parts)]
        total = f"region=r{region} stations={len(held)} : {figures(COLUMNS, sums)}"
        assert line == f"{number} {headline} station=s{station} : {figures(COLUMNS, parts)} | {total}", line
    assert held == undisputed
    return total


teams = range(2 * PAIRS_OF_TEAMS)
configure_nation([f"t{team}" for team in teams] + ["late"])

with ThreadPoolExecutor(REGIONS + len(teams)) as pool, running("data"):
    desks = pool.map(follow, range(REGIONS))
    list(pool.map(report_share, teams))
    dispute_some()
    totals = list(desks)

# The broker was killed, and has to come back with everything.
with running("data") as broker:
    checker = Client("esi")
    for region, total in enumerate(totals):
        assert checker.ask(f"TOTAL r{region}") == f"OK {total}"
    checker.ask("FOLLOW 0")
    for station in range(0, STATIONS, DISPUTED_EVERY):
        assert f"station=s{station} status=disputed slips=swapped_columns:party-0/party-1 " in checker.read()
    broker.terminate()
    assert broker.wait(30) == 0
