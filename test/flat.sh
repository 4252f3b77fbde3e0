#!/bin/sh
# Runs a card of 30,000 frames through the built program with --flat, which has to be quick however
# their names clash.
set -eu

# Takes an awk expression for the name of frame n, counting from 1, and how many keep their folders.
run_flat() {
  awk 'BEGIN {
    drive = "\"station\": \"cart\", \"speed\": 400, \"megabytes\": 500000"
    printf "{\"stations\": [\"cart\"], \"vehicles\": [\"van\", \"car\"], \"drives\": ["
    printf "{\"name\": \"red\", \"vehicle\": \"van\", %s},", drive
    printf "{\"name\": \"blue\", \"vehicle\": \"car\", %s}],", drive
    printf "\"cards\": [{\"name\": \"A\", \"station\": \"cart\", \"speed\": 200, \"fills\": [{\"clips\": ["
    for (n = 1; n <= 30000; n++)
      printf "%s{\"name\": \"%s\", \"megabytes\": 5}", (n > 1 ? "," : ""), ('"$1"')
    print "]}]}]}"
  }' > shoot.json

  timeout 30 "$PROGRAM" shoot.json --flat > out
  test "$(grep '^A/fill-1/' out | cut -d ' ' -f 1 | sort -u | wc -l)" -eq 30000
  test "$(grep -c '^A/fill-1/[0-9]*/' out)" = "$2"
}

run_flat 'n ".DNG"' 0
run_flat '"C.DNG"' 30000

# The last two share a name, and each of the others is named like the next one's folder.
run_flat 'n < 29999 ? sprintf("%03d", n + 1) : "C.DNG"' 30000
