#!/bin/sh
# Several cards of frames on many drives make hundreds of thousands of copies, and every station
# plans again at each step of each one.
set -eu

# Takes the numbers of drives, stations, cards and frames on each card, and the faults.
write_shoot() {
  awk -v drives="$1" -v stations="$2" -v cards="$3" -v frames="$4" -v faults="${5-}" 'BEGIN {
    printf "{\"faults\": {%s}, \"vehicles\": [\"v0\", \"v1\", \"v2\"], \"stations\": [", faults
    for (s = 0; s < stations; s++) printf "%s\"s%d\"", s ? "," : "", s
    printf "], \"drives\": ["
    for (d = 0; d < drives; d++) {
      printf "%s{\"name\": \"d%d\", \"station\": \"s%d\",", d ? "," : "", d, d % stations
      printf "\"vehicle\": \"v%d\", \"megabytes\": 5000000, \"speed\": 400}", d % 3
    }
    printf "], \"cards\": ["
    for (c = 0; c < cards; c++) {
      printf "%s{\"name\": \"c%d\", \"station\": \"s%d\",", c ? "," : "", c, c % stations
      printf "\"speed\": 200, \"fills\": [{\"clips\": ["
      for (n = 0; n < frames; n++)
        printf "%s{\"name\": \"%d.DNG\", \"megabytes\": %d}", n ? "," : "", n, 5 + n % 3
      printf "]}]}"
    }
    print "]}"
  }' > shoot.json
}

write_shoot 8 4 3 30000
timeout 60 "$PROGRAM" shoot.json > out || { echo "exit code $?, where 124 means over a minute"; exit 1; }
test "$(grep -c 'cleared and wiped' out)" = 3
test "$(grep -cE 'v0.*v[12]|v1.*v[02]|v2.*v[01]' out)" = 90000
