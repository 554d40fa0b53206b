#!/usr/bin/env python3
"""When memory is short, a team can't test guesses at another's figures and leave no trace."""
import os
from concurrent.futures import ThreadPoolExecutor
from support.broker import Client, configure, figures, outcome, running

STATIONS, CONNECTIONS = 3_000, 50
COLUMNS = [f"party-{n}" for n in range(32)]
RIGHT, WRONG = figures(COLUMNS, [30_000_000] * 32), figures(COLUMNS, [1] * 32)


def fill(first):
    """Together, these calls save about 38 MB of reports."""
    team = Client("a")
    for station in range(first, STATIONS, CONNECTIONS):
        for number in range(24):
            team.ask(f"REPORT s{station} {'o' * 64} a {str(number).ljust(64, 'p')} {RIGHT}")
        team.ask(f"RETRACT s{station} 1")


def repeat_refusal(_):
    """Together, these calls save about 60 MB of padding."""
    team = Client("b")
    for _ in range(200):
        team.ask(f"REPORT s0 kofi b a {RIGHT}", "ERR retracted")


configure(COLUMNS, {"volta": [f"s{n}" for n in range(STATIONS)]}, ["a", "b"])

with ThreadPoolExecutor(CONNECTIONS) as pool, running("data"):
    list(pool.map(fill, range(CONNECTIONS)))

# Refusals use no quota, so they mustn't be able to fill the memory.
os.environ["STET_MEMORY"] = "80M"
with ThreadPoolExecutor(CONNECTIONS) as pool, running("data"):
    Client("b").ask(f"REPORT s0 kofi b p {WRONG}", "OK recorded report=25 adds_up=yes status=disputed")
    list(pool.map(repeat_refusal, range(CONNECTIONS)))

# The limit comes down until the store takes nothing more.
for megabytes in range(80, 40, -2):
    os.environ["STET_MEMORY"] = f"{megabytes}M"
    with running("data"):
        guesses = [outcome("b", f"REPORT s{megabytes} kofi b a {guess}") for guess in [WRONG, RIGHT, RIGHT]]
        guesses.append(outcome("b", f"REPORT s{megabytes + 1} kofi b 1{'p' * 63} {RIGHT}"))  # That one stands.

    if megabytes == 80:
        assert guesses == ["recorded", "retracted", "retracted", "recorded"], guesses
    if guesses[0] != "recorded":
        assert guesses == ["try_again"] * 4, (megabytes, guesses)
        break
else:
    raise AssertionError("memory was never short")
