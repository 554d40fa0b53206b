#!/usr/bin/env python3
"""With little room to write, a team can't run through guesses at another's figures for free."""
import subprocess
from support.broker import Client, configure, figures, leave_room, outcome, running

COLUMNS = ["mensah", "owusu", "rejected"]
SHEET = figures(COLUMNS, [120, 98, 2])
RETRACTED = [("eagles", "RETRACT d1 1")]


def guess(data, room, counts, earlier=RETRACTED):
    """Returns what comes of hawks' guess at eagles' figures with each of these counts."""
    with running(data, stderr=subprocess.DEVNULL) as broker:
        Client("eagles").ask(f"REPORT d1 ama eagles ama-photo {SHEET}")
        for name, request in earlier:
            Client(name).ask(request)

        if room:
            leave_room(broker, data, room)
        return [outcome("hawks", f"REPORT d1 yaw hawks ama {figures(COLUMNS, [m, 98, 2])}") for m in counts]


configure(COLUMNS, {"volta": ["d1"]}, ["eagles", "lions", "hawks"])

for room in [100, 30, 60, 250, 500]:
    outcomes = guess(f"room-{room}", room, range(70, 125))
    filed = 0 if room == 100 else outcomes.count("recorded")
    assert filed < 5 and outcomes == ["recorded"] * filed + ["try_again"] * (55 - filed), (room, set(outcomes))

assert guess("no-limit", None, [120]) == ["retracted"]

# A wrong guess takes more room at a station with more reports, or if it has a dispute to save.
for data, earlier in [
    ("crowded", RETRACTED + [("lions", f"REPORT d1 kofi lions p{n} {SHEET}") for n in range(10)]),
    ("confirmed", [("lions", f"REPORT d1 kofi lions kofi-photo {SHEET}")]),
]:
    outcomes = guess(data, 300, range(118, 123), earlier)
    assert outcomes == ["try_again"] * 5, (data, outcomes)
