# Writes and runs shoots whose cards hold a file for every frame. It's for scripts to source.
# Stations, vehicles, drives and cards are each printed on a line of their own.

names() { printf '"%s"\n' "$@"; }

# Takes a name, a station, a vehicle, the megabytes, and optionally more fields.
drive() {
  printf '{"name": "%s", "station": "%s", "vehicle": "%s", "megabytes": %s, "speed": 400%s}\n' \
    "$1" "$2" "$3" "$4" "${5:+, $5}"
}

# Takes a name, a station and the number of frames. Awk expressions may follow for the name and the
# megabytes of frame n, counting from 0.
card() {
  printf '{"name": "%s", "station": "%s", "speed": 200, "fills": [{"clips": [' "$1" "$2"
  awk -v count="$3" 'BEGIN {
    for (n = 0; n < count; n++)
      printf "%s{\"name\": \"%s\", \"megabytes\": %d}", n ? "," : "", \
        ('"${4-n \".DNG\"}"'), ('"${5-5 + n % 3}"')
  }'
  echo ']}]}'
}

with_commas() { printf '%s\n' "$1" | paste -s -d , -; }

# Takes the stations, the vehicles, the drives, the cards, and optionally the faults.
write_shoot() {
  printf '{"stations": [%s], "vehicles": [%s], "drives": [%s], "cards": [%s], "faults": {%s}}\n' \
    "$(with_commas "$1")" "$(with_commas "$2")" "$(with_commas "$3")" "$(with_commas "$4")" \
    "${5-}" > shoot.json
}

# Takes a limit in seconds, the exit code to expect and any options. The report is saved in out.
run_shoot() {
  limit=$1 expected_code=$2 code=0
  shift 2
  timeout "$limit" "$PROGRAM" shoot.json "$@" > out || code=$?
  if [ "$code" != "$expected_code" ]; then
    echo "expected exit code $expected_code, but got $code, where 124 means over $limit seconds"
    exit 1
  fi
}

# Takes the numbers of drives, stations, cards and frames on each card, each drive's megabytes and
# optionally the faults. Every card has to be cleared within a minute, with each frame in two
# vehicles.
expect_many_cards_cleared() {
  echo "many cards: $*"
  stations=$(for s in $(seq 0 $(($2 - 1))); do names "s$s"; done)
  drives=$(for d in $(seq 0 $(($1 - 1))); do drive "d$d" "s$((d % $2))" "v$((d % 3))" "$5"; done)
  cards=$(for c in $(seq 0 $(($3 - 1))); do card "c$c" "s$((c % $2))" "$4"; done)
  write_shoot "$stations" "$(names v0 v1 v2)" "$drives" "$cards" "${6-}"
  run_shoot 60 0
  test "$(grep -cE 'v0.*v[12]|v1.*v[02]|v2.*v[01]' out)" = $(($3 * $4))
}
