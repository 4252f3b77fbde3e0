#!/bin/sh
# However 90,000 frames are spread over cards and drives, the answer takes under a minute. The gate
# doesn't run this. After a change to the planner, run it in an empty folder, with PROGRAM set.
set -eu
. "$(dirname "$0")/../test/cards_of_frames.inc"

run_frames 12 4 3 30000 5000000  # More drives.
run_frames 8 4 9 10000 5000000   # More cards.
run_frames 8 4 1 90000 5000000   # One card, so most drives are idle.
run_frames 8 4 3 30000 150000    # Tight room.
run_frames 8 4 3 30000 5000000 '"lost_percent": 20, "max_delay_ms": 1500'
