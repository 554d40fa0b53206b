#!/usr/bin/env python3
"""Whatever a station holds, a right guess at another team's figures needs as much room as a wrong
one. Each wrong guess is measured on a copy of the data, and then has a few bytes too little."""
import itertools
import shutil
import subprocess
from support.broker import Client, configure, figures, journal_size, leave_room, outcome, running

CASES = list(itertools.product(
    ["pending", "confirmed", "disputed"],
    ["retracted", "retracted, and the checkers have heard", "standing"],  # What the right guess is at.
    [0, 12],  # Further reports at the station.
))


def check(column_count, name_size, moves):
    def name(word):
        return word.ljust(name_size, "x")

    def report(station, team, observer, source, tally):
        return name(team), f"REPORT {station} {name(observer)} {name(team)} {name(source)} {tally}"

    def send(caller, request, expected="OK"):
        Client(caller).ask(request, expected)

    def start(region, folder):
        regions = {name(f"r{n}"): stations if n == region else [] for n in range(region + 1)}
        configure(columns, regions, [name(team) for team in "abcdeg"])
        return running(folder, stderr=subprocess.DEVNULL)

    columns = [f"c{n}" for n in range(column_count)]
    stations = [name(f"s{n}") for n in range(len(CASES))]
    most = 999_999_999 // column_count
    retracted, sheet, declared, other = (figures(columns, [n] * column_count) for n in [1, most, most - 1, most - 2])
    data = f"data-{column_count}-{name_size}-{moves}"

    with start(0, data):
        for station, (_, _, crowd) in zip(stations, CASES):
            send(*report(station, "e", "oe", "pe", retracted))
            send(name("e"), f"RETRACT {station} 1")
            send(*report(station, "b", "ob", "pb", sheet))
            for number in range(1 + crowd):
                send(*report(station, "a", "oa", f"p{number}", sheet))
            send("esi", f"DECLARE {station} 1 {declared}")

    # Each move leaves a desk that a dispute has to reach.
    for region in range(1, moves):
        with start(region, data):
            pass

    guesses = []
    with start(moves, data):
        for station, (status, target, _) in zip(stations, CASES):
            # A wrong guess merges two voices, and begins a dispute or ends one.
            observer, wrong = ("oc", other[:-1]) if status == "disputed" else ("oa", other)
            if status == "pending":
                send("esi", f"RETRACT {station} 2")
            if status == "disputed":
                send(*report(station, "c", "oc", "pc", sheet[:-1]))
                send(*report(station, "d", "od", "pe", sheet[:-1]))
            if "heard" in target:
                send(*report(station, "g", observer, "pe", retracted), "ERR retracted")
            right = sheet if target == "standing" else retracted
            guesses.append([report(station, "g", observer, "pe", tally) for tally in [right, wrong]])

    sizes = []
    with start(moves, shutil.copytree(data, f"{data}-copy")):
        for _, wrong in guesses:
            before = journal_size(f"{data}-copy")
            send(*wrong, "OK recorded")
            sizes.append(journal_size(f"{data}-copy") - before)

    with start(moves, data) as broker:
        for case, (right, wrong), size in zip(CASES, guesses, sizes):
            leave_room(broker, data, size - 8)
            outcomes = [outcome(*right), outcome(*wrong)]
            assert outcomes == ["try_again"] * 2, (data, case, outcomes)

        for (_, target, _), (right, _) in zip(CASES, guesses):
            leave_room(broker, data, 50_000)
            assert outcome(*right) == ("recorded" if target == "standing" else "retracted")


for (column_count, name_size), moves in itertools.product([(1, 1), (32, 64)], [0, 20]):
    check(column_count, name_size, moves)
