#!/bin/sh
# Several cards of frames on many drives make hundreds of thousands of copies, and every station
# plans again at each step of each one.
set -eu
. "$(dirname "$0")/frames.inc"

expect_many_cards_cleared 8 4 3 30000 5000000
