#!/bin/sh
# Runs a shoot far larger than a real one through the built program: 8 cards, each filled twice with
# 300 clips of the same name, for about 7 TB on 8 drives at 4 stations.
set -eu

awk 'BEGIN {
  printf "{\"stations\": [\"s0\", \"s1\", \"s2\", \"s3\"], \"vehicles\": [\"v0\", \"v1\", \"v2\"],"
  printf "\"faults\": {\"lost_percent\": 30, \"repeated_percent\": 10, \"damaged_percent\": 5,"
  printf "\"max_delay_ms\": 2000}, \"drives\": ["
  for (d = 0; d < 8; d++) {
    printf "%s{\"name\": \"d%d\", \"station\": \"s%d\", \"vehicle\": \"v%d\",", d ? "," : "", d, d % 4, d % 3
    printf "\"megabytes\": 4000000, \"speed\": 400,"
    printf "\"unplugged\": [{\"at\": %d, \"until\": %d}]}", d * 900, d * 900 + 1200
  }
  printf "], \"cards\": ["
  for (c = 0; c < 8; c++) {
    printf "%s{\"name\": \"c%d\", \"station\": \"s%d\", \"speed\": 200, \"fills\": [", c ? "," : "", c, c % 4
    for (f = 0; f < 2; f++) {
      printf "%s{\"clips\": [", f ? "," : ""
      for (n = 0; n < 300; n++)
        printf "%s{\"name\": \"C.MP4\", \"megabytes\": %d}", n ? "," : "", 1 + (n * 977 + c * 131) % 3000
      printf "]}"
    }
    printf "]}"
  }
  print "]}"
}' > shoot.json

"$PROGRAM" shoot.json > out
test "$(grep -c 'cleared and wiped' out)" = 16

# Every clip has a path of its own, and is in at least two vehicles.
test "$(grep '/C.MP4 ' out | cut -d ' ' -f 1 | sort -u | wc -l)" -eq 4800
test "$(grep -cE 'v0.*v[12]|v1.*v[02]|v2.*v[01]' out)" = 4800

# The same shoot, with one drive failing in the middle, and two more during its recovery and after.
sed -e 's/"name": "d0",/& "fails_at": 3000,/' -e 's/"name": "d3",/& "fails_at": 9000,/' \
  -e 's/"name": "d1",/& "fails_at": 90000,/' shoot.json > failing.json
"$PROGRAM" failing.json > out
test "$(grep -c 'cleared and wiped' out)" = 16
test "$(grep -c 'clips: all safe from' out)" = 3
test "$(grep -cE 'v0.*v[12]|v1.*v[02]|v2.*v[01]' out)" = 4800
test "$(grep -cE 'd[013] \(' out)" = 0

# The largest clip, on the slowest card and the largest drives.
cat > shoot.json << 'END'
{"stations": ["cart"], "vehicles": ["van", "car"],
 "drives": [
   {"name": "red", "station": "cart", "vehicle": "van", "megabytes": 1000000000000, "speed": 1},
   {"name": "blue", "station": "cart", "vehicle": "car", "megabytes": 1000000000000,
    "speed": 1000000, "unplugged": [{"at": 0, "until": 31536000}]}],
 "cards": [{"name": "A", "station": "cart", "speed": 1,
   "fills": [{"clips": [{"name": "C.MP4", "megabytes": 100000000}]}]}]}
END

"$PROGRAM" shoot.json > out
grep -qF '100,000,000  red (van), blue (car)' out
