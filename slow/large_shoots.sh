#!/bin/sh
# However 90,000 frames are spread over cards and drives, the answer takes under a minute. The gate
# doesn't run this. After a change to the planner, run it in an empty folder, with PROGRAM set.
set -eu
. "$(dirname "$0")/../test/frames.inc"

expect_many_cards_cleared 12 4 3 30000 5000000  # More drives.
expect_many_cards_cleared 8 4 9 10000 5000000   # More cards.
expect_many_cards_cleared 8 4 1 90000 5000000   # One card, so most drives are idle.
expect_many_cards_cleared 8 4 3 30000 150000    # Tight room.
expect_many_cards_cleared 8 4 3 30000 5000000 '"lost_percent": 20, "max_delay_ms": 1500'
