#!/usr/bin/env python3
"""The padding is large enough: whatever a station holds, a right guess at another team's figures
needs as much room as a wrong one. Each wrong guess is measured on one copy of the data, and has a
few bytes too little on another. The copies are small, so that the store doesn't rewrite its journal
meanwhile."""
import functools
import itertools
import shutil
import subprocess
from support.broker import Client, configure, figures, journal_size, leave_room, long_name, outcome, running

STATUSES = ["pending", "confirmed", "disputed"]
TARGETS = ["retracted", "retracted, and the checkers have heard", "standing"]  # Of the right guess.


def unbalanced(tally):
    """Drops the last digit of the total, so that the figures don't add up."""
    return tally[:-1]


def check(column_count, name_size, moves, more_reports):
    name = functools.partial(long_name, size=name_size)

    def report(team, observer, source, tally):
        return name(team), f"REPORT {station} {name(observer)} {name(team)} {name(source)} {tally}"

    def send(caller, request, expected="OK"):
        Client(caller).ask(request, expected)

    def start(region, data):
        regions = {name(f"r{n}"): [station] if n == region else [] for n in range(region + 1)}
        configure(columns, regions, [name(team) for team in "abcdeg"])
        return running(data, stderr=subprocess.DEVNULL)

    def prepare(status, target):
        """Returns a right guess, and a wrong one that merges voices and begins or ends a dispute."""
        observer, wrong = ("oc", unbalanced(other)) if status == "disputed" else ("oa", other)
        if status == "pending":
            send("esi", f"RETRACT {station} {3 + more_reports}")
        if status == "disputed":  # It takes two voices, so a report that merges them ends the dispute.
            send(*report("c", "oc", "pc", unbalanced(sheet)))
            send(*report("d", "od", "pe", unbalanced(sheet)))
        if "heard" in target:
            send(*report("g", observer, "pe", retracted), "ERR retracted")
        return [report("g", observer, "pe", tally) for tally in [sheet if target == "standing" else retracted, wrong]]

    columns, station, most = [f"c{n}" for n in range(column_count)], name("s"), 999_999_999 // column_count
    retracted, sheet, declared, other = (figures(columns, [n] * column_count) for n in [1, most, most - 1, most - 2])

    with start(0, "data"):
        send(*report("e", "oe", "pe", retracted))
        send(name("e"), f"RETRACT {station} 1")
        for number in range(1 + more_reports):
            send(*report("a", "oa", f"p{number}", sheet))
        send(*report("b", "ob", "pb", sheet))
        send("esi", f"DECLARE {station} 1 {declared}")

    # Each move leaves a desk that a dispute has to reach.
    for region in range(1, moves + 1):
        with start(region, "data"):
            pass

    for status, target in itertools.product(STATUSES, TARGETS):
        with start(moves, shutil.copytree("data", "measured")):
            _, wrong = prepare(status, target)
            before = journal_size("measured")
            send(*wrong, "OK recorded")
            size = journal_size("measured") - before

        with start(moves, shutil.copytree("data", "limited")) as broker:
            right, wrong = prepare(status, target)
            leave_room(broker, "limited", size - 8)
            outcomes = [outcome(*right), outcome(*wrong)]
            assert outcomes == ["try_again"] * 2, (status, target, outcomes)

            leave_room(broker, "limited", size + 8)
            send(*wrong, "OK recorded")
            leave_room(broker, "limited", 50_000)
            assert outcome(*right) == ("recorded" if target == "standing" else "retracted")

        for copy in ["measured", "limited"]:
            shutil.rmtree(copy)

    shutil.rmtree("data")


for sizes, (moves, more_reports) in itertools.product([(1, 1), (32, 64)], [(0, 0), (0, 16), (16, 0)]):
    print(sizes, moves, more_reports, flush=True)
    check(*sizes, moves, more_reports)
