#!/usr/bin/env python3
"""A tokens file's roles can't go unchecked because it's a pipe, which can only be read once."""
import os
import subprocess
from support.broker import ADDRESS, configure

configure(["red"], {"volta": ["v1"]}, ["a"])

for mistake in ["d 4", "esi 0"]:
    outcome = subprocess.run(
        [os.environ["PROGRAM"], "--listen", "%s:%d" % ADDRESS, "--data", "data",
         "--election", "election.json", "--tokens", "/dev/stdin"],
        input=f"esi 3 test-token-for-esi\n{mistake} one-more-test-token\n",
        capture_output=True, text=True, timeout=20,
    )
    assert outcome.returncode == 2 and "--tokens" in outcome.stderr, outcome
