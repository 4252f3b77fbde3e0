# Reviews

## 2027-01-07, second review, of 0477d93
Two more bugs about time, and a trifle. I found no unsafe wipe, wrong location or panic in a run.
The code hasn't changed since the first review, which is below, so its bugs and gaps still stand.

### What I tried
- 110,000 drawn shoots with knocks, failures and damage, about half with late or lost messages and
  10,000 with tight room, replayed for what the first checker left out. No copy beat its devices'
  speeds or was erased without cause (leaving out gap 4), no replacement waited a minute between
  idle drives, and each "needs 1 more", "has no room" and "is unplugged" was true.
- 40,000 shoots in which up to seven slow cards share a drive, timing each relay. That found bug 1.
- 16,000 shoots run again with each drive left out. No drive doubled a card's wait, except with
  small clips and late messages.
- Cards of 30,000 frames with bad networks, 2,000 knocks or 12 stations, and one of 200,000. Looking
  at when the card came back, and not just at how long the simulator took, found bug 2.
- 5,000 shoots against a build from before `--flat`. Without it, the output was the same byte for
  byte, and with it, only the paths changed.
- The command line, links, a folder, pipes, its own output as input, UTF-16, closed and full
  outputs, and names in other languages.

### Bug 1: a card waits on a crawling relay, though the idle card is three times as fast
Seven slow cards are being copied to red when blue needs its last clip. There are no faults.

    python3 -c 'import json; print(json.dumps({
      "stations": ["cart"], "vehicles": ["van", "car"],
      "drives": [
        {"name": "red", "station": "cart", "vehicle": "van", "megabytes": 2000000, "speed": 500},
        {"name": "blue", "station": "cart", "vehicle": "car", "megabytes": 2000000, "speed": 200}],
      "cards": [{"name": "A", "station": "cart", "speed": 900, "fills": [{"clips": [
        {"name": "a", "megabytes": 100000}, {"name": "b", "megabytes": 100000}]}]}]
        + [{"name": c, "station": "cart", "speed": 80, "fills": [{"shoot_seconds": 900, "clips": [
          {"name": "c", "megabytes": 120000}]}]} for c in "BCDEFGH"]}))' | tmp/main - --timeline

**Right:** A is cleared at about 0:33:20. From 0:16:40, blue has only this copy to make, and nothing
is reading card A, which could supply it in 500 seconds. Red takes 1,600. NOTES.md's rule 7 and
README.md both say that a copy changes source if that would take under half the time. They call the
times estimates, but ones that allow for other copies on the same drives, and here those were all
running before the relay began. Changing source would also have left more of red to the other cards.

**It did:** relayed the whole clip from red, and cleared A at 0:51:40.

    0:16:40  blue copies A/fill-1/001 from red
    0:43:20  blue reads back A/fill-1/001
    0:51:40  blue has verified A/fill-1/001

Of 20,000 drawn shoots of this shape, 179 had a relay that took over twice as long as the idle card
would have. The worst took 3.5 times as long, and four slow cards were enough.

### Bug 2: with late messages, a card of frames takes hours while both drives are mostly idle
This is the card of test/frames.sh, with one drive in each of two vehicles, and no message lost:

    python3 -c 'import json; print(json.dumps({
      "stations": ["cart", "truck"], "vehicles": ["van", "car"], "faults": {"max_delay_ms": 15000},
      "drives": [
        {"name": "red", "station": "cart", "vehicle": "van", "megabytes": 500000, "speed": 400},
        {"name": "blue", "station": "truck", "vehicle": "car", "megabytes": 500000, "speed": 400}],
      "cards": [{"name": "A", "station": "cart", "speed": 200, "fills": [{"clips": [
        {"name": f"{n}.DNG", "megabytes": 5 + n % 3} for n in range(30000)]}]}]}))' | tmp/main -

**Right:** A is cleared within about 40 minutes. With prompt messages it takes 0:23:48. Each drive
needs every frame, so the stations have nothing to agree on, and even with no relays at all, the
card could be read twice in 30 minutes. The same footage as one clip takes 0:37:30 with prompt
messages, and 0:37:39 with these. SPEC.md asks for transfers that free cards soonest, and rule 7
says that a card never waits on a copy that a drive with speed to spare could make in half the time.

**It did:** cleared it at 2:13:56, though each drive has only 15 minutes of work. A milder network
shows it too: with the example's delay of 1,500 ms and loss of 20%, it takes 0:47:46.

### Bug 3, a trifle: lost help exits with 101
`tmp/main --help > /dev/full` should exit with 3, which README.md gives for lost output, as a report
does. It exits with 101.

### More known gaps, for the owner to decide
These follow on from the first review's seven, and I saw both happen.

8. **Extra copies can withhold a card.** README.md says that stations may spend room on "an extra
   copy", but with small clips it's hundreds. Take 3,000 clips of 50 MB on a card of 200 MB/s, and
   three drives of 104,000 MB and 400 MB/s, each with its own station and vehicle. With prompt
   messages, the card is cleared. With a delay of 1,500 ms and a loss of 20%, 275 clips get a third
   copy, and 18 are left short, so it's marked DO NOT WIPE. Should stations wait for each other's
   news when room is tight?
9. **Turkish capitals make one vehicle two.** "izmir" and "İzmir", or "sarı" and "SARI", can both be
   listed, and a card is then cleared with a copy in each. NOTES.md says that names ignore case, and
   README.md only warns of mixed alphabets. Should all four forms of i count as one letter?

## 2027-01-07, of c4d20c2
Two bugs, both about time. I found no unsafe wipe, wrong location or panic.

### What I tried
- 40,000 drawn shoots with knocks, failures, tight room and every kind of fault, each replayed from
  its timeline by a separate checker: wipes, locations, `LOST`, resuming, clips left short though a
  drive could take them, enough room, and exit codes. All were right.
- 200,000 shoots with prompt messages, looking for a card that waits while a drive that could finish
  it is idle. 17 did, all with a drive too small for the whole shoot. That's bug 1.
- Odd names with `--flat` (case, spacing, joiners, emoji, dots, `002`), odd JSON (cut short, given
  twice, a repeated key, a byte order mark, deep nesting), no drives, and the extreme seeds.
- Cards of 30,000 frames with late or lost messages, 10,000 fills, 50 cards, 24 drives, and clips of
  100 TB. That found bug 2.

### Bug 1: a card waits for over half an hour while the drive that could free it is idle

    {"stations": ["cart"], "vehicles": ["van", "car", "bus"],
     "drives": [
      {"name": "red", "station": "cart", "vehicle": "van", "megabytes": 1000000, "speed": 400},
      {"name": "blue", "station": "cart", "vehicle": "car", "megabytes": 64000, "speed": 400,
       "unplugged": [{"at": 200, "until": 202}]},
      {"name": "slow", "station": "cart", "vehicle": "bus", "megabytes": 1000000, "speed": 20}],
     "cards": [
      {"name": "A", "station": "cart", "speed": 900, "fills": [
       {"clips": [{"name": "a", "megabytes": 50000}]},
       {"shoot_seconds": 7200, "clips": [{"name": "c", "megabytes": 100000}]}]},
      {"name": "B", "station": "cart", "speed": 30, "fills": [
       {"clips": [{"name": "b", "megabytes": 20000}]}]}]}

**Right:** A's first fill is cleared at about 0:05:27. Blue is back at 0:03:22 with the whole clip
written, and only has 125 seconds of reading back to do. It's idle and needs no more room, and red
and slow could each hold the whole shoot, so it has speed and room to spare. NOTES.md's rule 7 says
that a card never waits on such a copy. Without card B, the program does give 0:05:27.

**It did:** cleared it at 0:40:57. No other drive starts that copy meanwhile, so this isn't the cost
of a knock that README.md describes.

    0:03:20  blue pauses A/fill-1/001 at 50,000 MB
    0:03:22  blue is plugged in
    0:04:19  red has verified A/fill-1/001
    ...
    0:38:52  slow has verified B/fill-1/001
    0:38:52  blue resumes A/fill-1/001 at 50,000 MB from card A

It also happens with no knock or other fault:

    {"stations": ["cart", "truck"], "vehicles": ["van", "car", "bus"],
     "drives": [
      {"name": "red", "station": "truck", "vehicle": "van", "megabytes": 1000000, "speed": 100},
      {"name": "blue", "station": "truck", "vehicle": "car", "megabytes": 64000, "speed": 400},
      {"name": "slow", "station": "cart", "vehicle": "bus", "megabytes": 1000000, "speed": 20}],
     "cards": [
      {"name": "A", "station": "cart", "speed": 200, "fills": [
       {"clips": [{"name": "a", "megabytes": 50000}]}]},
      {"name": "B", "station": "truck", "speed": 200, "fills": [
       {"shoot_seconds": 100, "clips": [{"name": "b", "megabytes": 1000},
        {"name": "c", "megabytes": 4000}, {"name": "d", "megabytes": 20000}]},
       {"shoot_seconds": 100, "clips": [{"name": "e", "megabytes": 500}]}]},
      {"name": "C", "station": "cart", "speed": 900, "fills": [
       {"clips": [{"name": "f", "megabytes": 50000}]}]}]}

**Right:** A is cleared by about 0:42:00. From 0:24:40 it lacks just one copy, and red, which could
hold the whole shoot, is idle and can make and verify that copy in 1,000 seconds.

**It did:** left red idle until 1:08:48, then had it make that copy, and cleared A at 1:25:58.

### Bug 2: three cards of raw frames on eight drives take minutes to simulate
This is a much smaller matter. It has the card of test/frames.sh three times, on as many drives and
stations as test/large.sh has, with no faults:

    python3 -c 'import json; print(json.dumps({
      "stations": ["s0", "s1", "s2", "s3"], "vehicles": ["v0", "v1", "v2"],
      "drives": [{"name": f"d{d}", "station": f"s{d % 4}", "vehicle": f"v{d % 3}",
        "megabytes": 5000000, "speed": 400} for d in range(8)],
      "cards": [{"name": f"c{c}", "station": f"s{c}", "speed": 200, "fills": [{"clips": [
        {"name": f"{n}.DNG", "megabytes": 5 + n % 3} for n in range(30000)]}]}
        for c in range(3)]}))' | tmp/main -

**Right:** an answer in seconds. It's an hour of footage, and the same cards need as many copies on
two drives at two stations, which takes 13 seconds.

**It did:** took 154 seconds, with no output until the end.

### Known gaps, for the owner to decide
README.md or NOTES.md names each of these, so they aren't counted as bugs. I saw each one happen.
Drives and cards are of 100 MB/s, with ample room, unless a line says otherwise.

1. **Vehicles that look alike count as two.** With "van" spelled once with a Cyrillic a, or once
   with a blank Braille character (U+2800) after it, a card is cleared and the exit code is 0. Should
   such names be refused?
2. **A copy counts on a drive that never comes back, and the report doesn't say so.** Red verifies a
   clip and is unplugged for good, and then blue does the same. The card is wiped, both are listed,
   and the exit code is 0. Should the list mark drives that are out?
3. **A wiped clip can be lost while its replacement waits for a card.** A clip of 1,000 MB is on red
   and blue. Blue fails at second 1,000, while the spare is copying a card of 100,000 MB. Red, idle
   for most of that time, fails at 2,000, and the clip is `LOST`. Its copy needed 20 seconds of the
   spare. Should a clip's last copy come before a card?
4. **Late news can erase the last copy.** With `copies` at 1 and delays of up to 15 seconds, a drive
   of 900 MB/s overtakes one of 10 MB/s that's reading back, and fails just after the wipe. A second
   later, the slow drive's station erases its whole, unverified copy, and the clip is `LOST`. Should
   a copy that's written in full be kept and read back?
5. **Part of a lost clip can withhold a card.** A spare of 10,000 MB holds half of a `LOST` clip of
   that size. A later fill of 1,000 MB is marked DO NOT WIPE, because "spare has no room". Should
   the report say what has taken the room?
6. **A card can be withheld though it fits.** Clips of 3,000, 3,000, 2,000, 2,000 and 2,000 MB fit
   on one vehicle's two drives of 6,000 MB, but one is left short. README.md's example of a drive
   that's out for two fills also ends as it says. Should stations pack more tightly?
7. **A two-second knock can cost minutes.** README.md's example gives 0:31:35, as it says. Should
   stations wait a moment for a knocked drive?
