# Reviews

## 2027-01-07, of c4d20c2
Two bugs, both about time. I found no unsafe wipe, wrong location or panic.

### What I tried
- 40,000 drawn shoots with knocks, failures, tight room and every kind of fault, each replayed from
  its timeline by a separate checker: wipes, locations, `LOST`, resuming, clips left short though a
  drive could take them, enough room, and exit codes. All were right.
- 200,000 shoots with prompt messages, looking for a card that waits while a drive that could finish
  it is idle. 17 did, all with a drive too small for the whole shoot. That's bug 1.
- Odd names with `--flat` (case, spacing, joiners, emoji, dots, `002`), odd JSON (cut short, given
  twice, a repeated key, a byte order mark, deep nesting), no drives, and the extreme seeds.
- Cards of 30,000 frames with late or lost messages, 10,000 fills, 50 cards, 24 drives, and clips of
  100 TB. That found bug 2.

### Bug 1: a card waits for over half an hour while the drive that could free it is idle

    {"stations": ["cart"], "vehicles": ["van", "car", "bus"],
     "drives": [
      {"name": "red", "station": "cart", "vehicle": "van", "megabytes": 1000000, "speed": 400},
      {"name": "blue", "station": "cart", "vehicle": "car", "megabytes": 64000, "speed": 400,
       "unplugged": [{"at": 200, "until": 202}]},
      {"name": "slow", "station": "cart", "vehicle": "bus", "megabytes": 1000000, "speed": 20}],
     "cards": [
      {"name": "A", "station": "cart", "speed": 900, "fills": [
       {"clips": [{"name": "a", "megabytes": 50000}]},
       {"shoot_seconds": 7200, "clips": [{"name": "c", "megabytes": 100000}]}]},
      {"name": "B", "station": "cart", "speed": 30, "fills": [
       {"clips": [{"name": "b", "megabytes": 20000}]}]}]}

**Right:** A's first fill is cleared at about 0:05:27. Blue is back at 0:03:22 with the whole clip
written, and only has 125 seconds of reading back to do. It's idle and needs no more room, and red
and slow could each hold the whole shoot, so it has speed and room to spare. NOTES.md's rule 7 says
that a card never waits on such a copy. Without card B, the program does give 0:05:27.

**It did:** cleared it at 0:40:57. No other drive starts that copy meanwhile, so this isn't the cost
of a knock that README.md describes.

    0:03:20  blue pauses A/fill-1/001 at 50,000 MB
    0:03:22  blue is plugged in
    0:04:19  red has verified A/fill-1/001
    ...
    0:38:52  slow has verified B/fill-1/001
    0:38:52  blue resumes A/fill-1/001 at 50,000 MB from card A

It also happens with no knock or other fault:

    {"stations": ["cart", "truck"], "vehicles": ["van", "car", "bus"],
     "drives": [
      {"name": "red", "station": "truck", "vehicle": "van", "megabytes": 1000000, "speed": 100},
      {"name": "blue", "station": "truck", "vehicle": "car", "megabytes": 64000, "speed": 400},
      {"name": "slow", "station": "cart", "vehicle": "bus", "megabytes": 1000000, "speed": 20}],
     "cards": [
      {"name": "A", "station": "cart", "speed": 200, "fills": [
       {"clips": [{"name": "a", "megabytes": 50000}]}]},
      {"name": "B", "station": "truck", "speed": 200, "fills": [
       {"shoot_seconds": 100, "clips": [{"name": "b", "megabytes": 1000},
        {"name": "c", "megabytes": 4000}, {"name": "d", "megabytes": 20000}]},
       {"shoot_seconds": 100, "clips": [{"name": "e", "megabytes": 500}]}]},
      {"name": "C", "station": "cart", "speed": 900, "fills": [
       {"clips": [{"name": "f", "megabytes": 50000}]}]}]}

**Right:** A is cleared by about 0:42:00. From 0:24:40 it lacks just one copy, and red, which could
hold the whole shoot, is idle and can make and verify that copy in 1,000 seconds.

**It did:** left red idle until 1:08:48, then had it make that copy, and cleared A at 1:25:58.

### Bug 2: three cards of raw frames on eight drives take minutes to simulate
This is a much smaller matter. It has the card of test/frames.sh three times, on as many drives and
stations as test/large.sh has, with no faults:

    python3 -c 'import json; print(json.dumps({
      "stations": ["s0", "s1", "s2", "s3"], "vehicles": ["v0", "v1", "v2"],
      "drives": [{"name": f"d{d}", "station": f"s{d % 4}", "vehicle": f"v{d % 3}",
        "megabytes": 5000000, "speed": 400} for d in range(8)],
      "cards": [{"name": f"c{c}", "station": f"s{c}", "speed": 200, "fills": [{"clips": [
        {"name": f"{n}.DNG", "megabytes": 5 + n % 3} for n in range(30000)]}]}
        for c in range(3)]}))' | tmp/main -

**Right:** an answer in seconds. It's an hour of footage, and the same cards need as many copies on
two drives at two stations, which takes 13 seconds.

**It did:** took 154 seconds, with no output until the end.

### Known gaps, for the owner to decide
README.md or NOTES.md names each of these, so they aren't counted as bugs. I saw each one happen.
Drives and cards are of 100 MB/s, with ample room, unless a line says otherwise.

1. **Vehicles that look alike count as two.** With "van" spelled once with a Cyrillic a, or once
   with a blank Braille character (U+2800) after it, a card is cleared and the exit code is 0. Should
   such names be refused?
2. **A copy counts on a drive that never comes back, and the report doesn't say so.** Red verifies a
   clip and is unplugged for good, and then blue does the same. The card is wiped, both are listed,
   and the exit code is 0. Should the list mark drives that are out?
3. **A wiped clip can be lost while its replacement waits for a card.** A clip of 1,000 MB is on red
   and blue. Blue fails at second 1,000, while the spare is copying a card of 100,000 MB. Red, idle
   for most of that time, fails at 2,000, and the clip is `LOST`. Its copy needed 20 seconds of the
   spare. Should a clip's last copy come before a card?
4. **Late news can erase the last copy.** With `copies` at 1 and delays of up to 15 seconds, a drive
   of 900 MB/s overtakes one of 10 MB/s that's reading back, and fails just after the wipe. A second
   later, the slow drive's station erases its whole, unverified copy, and the clip is `LOST`. Should
   a copy that's written in full be kept and read back?
5. **Part of a lost clip can withhold a card.** A spare of 10,000 MB holds half of a `LOST` clip of
   that size. A later fill of 1,000 MB is marked DO NOT WIPE, because "spare has no room". Should
   the report say what has taken the room?
6. **A card can be withheld though it fits.** Clips of 3,000, 3,000, 2,000, 2,000 and 2,000 MB fit
   on one vehicle's two drives of 6,000 MB, but one is left short. README.md's example of a drive
   that's out for two fills also ends as it says. Should stations pack more tightly?
7. **A two-second knock can cost minutes.** README.md's example gives 0:31:35, as it says. Should
   stations wait a moment for a knocked drive?
