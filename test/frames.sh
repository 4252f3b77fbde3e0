#!/bin/sh
# A raw camera writes a file for each frame, so twenty minutes make a card of 30,000. That takes a
# second or two, and has to even while most of them can't go anywhere.
set -eu
. "$(dirname "$0")/frames.inc"

# Takes the exit code to expect, the drives other than red, and optionally the faults.
run_beside_red() {
  echo "beside red: $*"
  drives=$(drive red cart van 500000; echo "$2")
  write_shoot "$(names cart truck)" "$(names van car)" "$drives" "$(card A cart 30000)" "${3-}"
  run_shoot 30 "$1"
  test "$(grep -c "(van)" out)" = 30000
}

# Takes the faults, and the time by which the card has to be cleared.
expect_cleared_by() {
  run_beside_red 0 "$(drive blue truck car 500000)" "$1"
  cleared=$(sed -n 's/.*cleared and wiped at //p' out)
  if expr "$cleared" '>' "$2" > /dev/null; then
    echo "with faults {$1}: the card is cleared at $cleared, and not by $2"
    exit 1
  fi
}

expect_cleared_by '' 0:23:48
expect_cleared_by '"lost_percent": 20, "max_delay_ms": 1500' 0:40:00
expect_cleared_by '"max_delay_ms": 15000' 0:40:00

# The second copies wait for a drive that comes back, never comes back, has too little room, or
# travels with the first.
run_beside_red 0 "$(drive blue truck car 500000 '"unplugged": [{"at": 0, "until": 3600}]')"
run_beside_red 1 "$(drive blue truck car 500000 '"unplugged": [{"at": 0}]')"
run_beside_red 1 "$(drive blue truck car 100)"
run_beside_red 1 "$(drive blue truck van 500000)"

# Blue fails once the card is wiped, and every frame is replaced on a spare, if it has the room.
blue_and_spare() {
  drive blue truck car 500000 '"fails_at": 3600'
  drive spare truck car "$1" '"unplugged": [{"at": 0, "until": 3000}]'
}

run_beside_red 0 "$(blue_and_spare 500000)"
grep -qF 'blue failed at 1:00:00 with 30,000 clips: all safe from' out
run_beside_red 1 "$(blue_and_spare 70000)"
grep -qF 'with 30,000 clips: 20,000 short of copies, 0 lost' out
