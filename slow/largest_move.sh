#!/bin/sh
# Runs test/largest_move.py with all 100,000 stations confirmed and differing. It takes about two
# minutes and 3 GB of memory. Run `stet build` first.
set -e
project=$(cd "$(dirname "$0")/.." && pwd)
scratch=$(mktemp -d)
trap 'rm -rf "$scratch"' EXIT
cd "$scratch"
PROGRAM="$project/tmp/main" PORT="${PORT:-7000}" "$project/test/largest_move.py" 100000
