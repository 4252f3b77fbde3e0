# For scripts to source.

# Takes the numbers of drives, stations, cards and frames on each card, each drive's megabytes and
# the faults. All of the cards have to be cleared within a minute, with each frame in two vehicles.
run_frames() {
  awk -v drives="$1" -v stations="$2" -v cards="$3" -v frames="$4" -v room="$5" \
    -v faults="${6-}" 'BEGIN {
    printf "{\"faults\": {%s}, \"vehicles\": [\"v0\", \"v1\", \"v2\"], \"stations\": [", faults
    for (s = 0; s < stations; s++) printf "%s\"s%d\"", s ? "," : "", s
    printf "], \"drives\": ["
    for (d = 0; d < drives; d++) {
      printf "%s{\"name\": \"d%d\", \"station\": \"s%d\",", d ? "," : "", d, d % stations
      printf "\"vehicle\": \"v%d\", \"megabytes\": %d, \"speed\": 400}", d % 3, room
    }
    printf "], \"cards\": ["
    for (c = 0; c < cards; c++) {
      printf "%s{\"name\": \"c%d\", \"station\": \"s%d\",", c ? "," : "", c, c % stations
      printf "\"speed\": 200, \"fills\": [{\"clips\": ["
      for (n = 0; n < frames; n++)
        printf "%s{\"name\": \"%d.DNG\", \"megabytes\": %d}", n ? "," : "", n, 5 + n % 3
      printf "]}]}"
    }
    print "]}"
  }' > shoot.json

  code=0
  timeout 60 "$PROGRAM" shoot.json > out || code=$?
  if [ "$code" != 0 ]; then
    echo "with $*: exit code $code, where 124 means over a minute"
    exit 1
  fi

  test "$(grep -cE 'v0.*v[12]|v1.*v[02]|v2.*v[01]' out)" = $(($3 * $4))
}
