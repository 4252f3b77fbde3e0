#!/bin/sh
# A raw camera writes a file for each frame, so twenty minutes make a card of 30,000. That takes a
# second or two, and has to even while most of them can't go anywhere.
set -eu

# Takes the exit code to expect, the fields of the second vehicle's drive and any more drives, and
# optionally the faults.
run_frames() {
  awk -v blue="$2" -v faults="${3-}" 'BEGIN {
    printf "{\"faults\": {%s},", faults
    printf "\"stations\": [\"cart\", \"truck\"], \"vehicles\": [\"van\", \"car\"], \"drives\": ["
    printf "{\"name\": \"red\", \"station\": \"cart\", \"speed\": 400, \"vehicle\": \"van\","
    printf "\"megabytes\": 500000}, {\"name\": \"blue\", \"station\": \"truck\", \"speed\": 400, %s}],", blue
    printf "\"cards\": [{\"name\": \"A\", \"station\": \"cart\", \"speed\": 200, \"fills\": [{\"clips\": ["
    for (n = 0; n < 30000; n++)
      printf "%s{\"name\": \"%d.DNG\", \"megabytes\": %d}", n ? "," : "", n, 5 + n % 3
    print "]}]}]}"
  }' > shoot.json

  code=0
  timeout 30 "$PROGRAM" shoot.json > out || code=$?
  if [ "$code" != "$1" ]; then
    echo "with $2: expected exit code $1, but got $code, where 124 means over 30 seconds"
    exit 1
  fi

  test "$(grep -c "(van)" out)" = 30000
}

# Takes the faults, and the time by which the card has to be cleared.
expect_cleared_by() {
  run_frames 0 '"vehicle": "car", "megabytes": 500000' "$1"
  cleared=$(sed -n 's/.*cleared and wiped at //p' out)
  if expr "$cleared" '>' "$2" > /dev/null; then
    echo "with faults {$1}: the card is cleared at $cleared, and not by $2"
    exit 1
  fi
}

expect_cleared_by '' 0:23:48
expect_cleared_by '"lost_percent": 20, "max_delay_ms": 1500' 0:40:00
expect_cleared_by '"max_delay_ms": 15000' 0:40:00

# The second copies wait for a drive that comes back, never comes back, has too little room, or
# travels with the first.
run_frames 0 '"vehicle": "car", "megabytes": 500000, "unplugged": [{"at": 0, "until": 3600}]'
run_frames 1 '"vehicle": "car", "megabytes": 500000, "unplugged": [{"at": 0}]'
run_frames 1 '"vehicle": "car", "megabytes": 100'
run_frames 1 '"vehicle": "van", "megabytes": 500000'

# Blue fails once the card is wiped, and every frame is replaced on a spare, if it has the room.
failing='"vehicle": "car", "megabytes": 500000, "fails_at": 3600}, {"name": "spare", "speed": 400,'
failing="$failing"' "station": "truck", "vehicle": "car", "unplugged": [{"at": 0, "until": 3000}]'
run_frames 0 "$failing"', "megabytes": 500000'
grep -qF 'blue failed at 1:00:00 with 30,000 clips: all safe from' out
run_frames 1 "$failing"', "megabytes": 70000'
grep -qF 'with 30,000 clips: 20,000 short of copies, 0 lost' out
