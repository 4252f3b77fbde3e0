#!/bin/sh
# Runs a card of 30,000 frames through the built program with --flat, which has to be quick however
# their names clash.
set -eu
. "$(dirname "$0")/frames.inc"

# Takes an awk expression for the name of frame n, counting from 0, and how many keep their folders.
expect_folders() {
  echo "frames named $1"
  drives=$(drive red cart van 500000; drive blue cart car 500000)
  write_shoot "$(names cart)" "$(names van car)" "$drives" "$(card A cart 30000 "$1" 5)"
  run_shoot 30 0 --flat
  test "$(grep '^A/fill-1/' out | cut -d ' ' -f 1 | sort -u | wc -l)" -eq 30000
  test "$(grep -c '^A/fill-1/[0-9]*/' out)" = "$2"
}

expect_folders '(n + 1) ".DNG"' 0
expect_folders '"C.DNG"' 30000

# The last two share a name, and each of the others is named like the next one's folder.
expect_folders 'n < 29998 ? sprintf("%03d", n + 2) : "C.DNG"' 30000
