#!/usr/bin/env python3
"""Every command at the limits: the most stations, columns and reports, with the longest names."""
from support.broker import Client, configure, figures, long_name, running

columns = [long_name(f"c{n}") for n in range(32)]
region, station = long_name("r0"), long_name("s0")
configure(columns, {region: [long_name(f"s{n}") for n in range(100_000)]}, [long_name(f"t{n}") for n in range(257)])


def report(number, count, expected):
    """Sends a report from a voice of its own. Only a count of 31,000,000 adds up."""
    observer, team, source = (long_name(f"{prefix}{number}") for prefix in "otp")
    parts = " ".join(f"{column}={count}" for column in columns)
    request = f"REPORT {station} {observer} {team} {source} {parts} total=992000000"
    Client(team).ask(request, expected)


with running("data"):
    for number in range(256):
        report(number, 31_000_000 if number < 2 else 1_000_000_001 - number, "OK recorded")
    report(256, 0, "ERR station_full")

with running("data"):
    checker = Client("esi")
    assert checker.ask(f"SHOW {station}").endswith("status=confirmed reports=256")
    for number in range(1, 257):
        assert checker.read().startswith(f"report={number} stands=yes voice={number} ")

    assert checker.ask(f"TOTAL {region}").endswith("total=992000000")
    checker.ask(f"RETRACT {station} 1", "OK retracted report=1 status=pending")
    checker.ask("FOLLOW 0", "OK following latest=509")
    headlines = [checker.read().split()[1] for _ in range(509)]
    assert headlines == ["UNBALANCED", "DISAGREEMENT"] * 254 + ["RETRACTED"]

    desk = Client(region)
    desk.ask("FOLLOW 0", "OK following latest=2")
    assert [desk.read().split()[1] for _ in range(2)] == ["CONFIRMED", "WITHDRAWN"]

    for number in range(1, 257):
        checker.ask(f"STRIKE {station} {number}", f"OK struck report={number} status=pending")
        assert checker.read().startswith(f"{509 + number} STRUCK ")

confirmed = figures(columns, [31_000_000] * 32)
declared = " ".join(f"{column}=999999999" for column in columns + ["total"])
differing = sorted(long_name(f"s{n}") for n in range(1, 502))

with running("data"):
    checker, desk, teams = Client("esi"), Client(region), [long_name("t0"), long_name("t1")]
    for team in teams:
        client = Client(team)
        for code in differing:
            client.ask(f"REPORT {code} {team} {team} {team} {confirmed}", "OK recorded")

    for code in differing:
        checker.ask(f"DECLARE {code} 1 {declared}", "OK declared version=1 check=differs")
    for version in range(1, 33):
        checker.ask(f"DECLARE {station} {version} {declared}", f"OK declared version={version} check=unverified")
    checker.ask(f"DECLARE {station} 33 {declared}", "ERR station_full")
    checker.ask(f"HISTORY {station}", f"OK station={station} versions=32")
    assert [checker.read() for _ in range(32)] == [f"version={n} by=esi : {declared}" for n in range(1, 33)]

    assert desk.ask(f"AUDIT {region}") == (
        f"OK region={region} all=100000 matches=0 differs=501 unverified=1 undeclared=0 waiting=99498"
        f" | confirmed : {figures(columns, [501 * 31_000_000] * 32)}"
        f" | declared : {declared.replace('999999999', str(501 * 999_999_999))}"
    )
    for client, progress in [(desk, ""), (checker, " status=confirmed reports=2")]:
        client.ask(f"LIST {region} differs", f"OK region={region} check=differs lines=500 more=yes")
        for code in differing[:500]:
            assert client.read() == f"station={code} version=1{progress} | confirmed : {confirmed} | declared : {declared}"

    desk.ask("FOLLOW 1003", "OK following latest=1004")
    assert desk.read().startswith(f"1004 MISMATCH station={differing[-1]} version=1 slips=")
