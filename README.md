# safewipe

On a shoot, the crew has only a few memory cards, and needs each one back quickly. But a card
mustn't be wiped until its footage is safely on other drives. You describe the shoot in a file, and
safewipe simulates the copying, with any unplugged drives, failures and lost messages that you ask
for. It then says when each card was safe to wipe, and where each clip is. It touches no real cards
or drives.

These are the words that it uses:
- A **fill** is all the clips that are on a card between one wipe and the next.
- A **station** is a computer that cards and drives are plugged into. The stations divide the
  copying between them by sending each other messages.
- A **verified copy** is a copy of a clip that its drive has read back in full, and found to match
  the camera's checksum.
- A **vehicle** is what a drive travels home in. Drives in one vehicle could be lost together, so
  their copies of a clip count as one.
- A **clearance** is permission to wipe one fill. A card is only cleared once each of its clips has
  a verified copy in two vehicles, or in as many as you ask for. Until then it's **withheld**.

## Running it
This shoot, [examples/small.json](examples/small.json), has two drives that go home in different
vehicles, and one card that's filled twice:

    {
      "stations": ["cart"],
      "vehicles": ["van", "car"],
      "drives": [
        {"name": "red", "station": "cart", "vehicle": "van", "megabytes": 500000, "speed": 400},
        {"name": "blue", "station": "cart", "vehicle": "car", "megabytes": 500000, "speed": 400}
      ],
      "cards": [
        {"name": "A", "station": "cart", "speed": 160, "fills": [
          {"clips": [{"name": "C0001.MP4", "megabytes": 18000},
                     {"name": "C0002.MP4", "megabytes": 9500}]},
          {"shoot_seconds": 600, "clips": [{"name": "C0001.MP4", "megabytes": 12000}]}
        ]}
      ]
    }

Build the program, and give it the file:

    stet build
    tmp/main examples/small.json

It prints this report:

    Wipe clearances
    card  fill  clips  handed in  verdict
    A        1      2    0:00:00  cleared and wiped at 0:05:06
    A        2      1    0:15:06  cleared and wiped at 0:17:39

    Clip locations
    path on each drive          MB  verified on
    A/fill-1/001/C0001.MP4  18,000  red (van), blue (car)
    A/fill-1/002/C0002.MP4   9,500  red (van), blue (car)
    A/fill-2/001/C0001.MP4  12,000  red (van), blue (car)

    Messages: 2 sent, 0 lost

Times are counted from the start of the shoot. Here the card comes back after five minutes, spends
ten more in the camera, and is handed in again. Both fills have a clip called C0001.MP4, and each
gets a folder of its own. A card that never gets its copies is marked `DO NOT WIPE`, and the list of
locations says what's missing and why.

[examples/music-video.json](examples/music-video.json) is a larger shoot, with two stations, a drive
that's unplugged for a while, and a poor network.

| Option | What it does |
|-|-|
| `--timeline` | It first prints each copy, pause and wipe as it happened. |
| `--seed N` | It changes which messages are lost and which copies are damaged. The same file and seed always give the same output. |
| `--flat` | It puts a fill's clips in one folder, as described under [Clips side by side](#clips-side-by-side). |

| Exit code | What it means |
|-|-|
| 0 | Every fill was cleared, and every clip has its copies. |
| 1 | A card is marked `DO NOT WIPE`, or a clip ends short of copies or lost. |
| 2 | The file or the command line was refused. |
| 3 | The report was lost, as on a full disk. |

## The shoot file
The file is JSON. Sizes are in whole megabytes, and speeds in megabytes a second.

| Field | What it holds |
|-|-|
| `copies` | How many vehicles each clip has to be verified in. It's 2 by default. |
| `stations`, `vehicles` | Lists of names. |
| `drives` | Each has a `name`, the `station` it's plugged into, the `vehicle` it goes home in, `megabytes` and `speed`. The optional `unplugged` lists `{"at": 150, "until": 240}`, in seconds from the start. With no `until`, it never comes back. At the optional `fails_at`, also in seconds, it's gone for good with all that it holds. |
| `cards` | Each has a `name`, the `station` that reads it, `speed` and `fills`. A fill has `clips`, each with a `name` and `megabytes`, and is handed in `shoot_seconds` (0 by default) after the start or the card's last wipe. |
| `faults` | Optional. `lost_percent` and `repeated_percent` of messages and `damaged_percent` of copies are each from 0, the default, to 99. A message takes up to `max_delay_ms`, which is 10 by default. |

A clip is from 1 MB to 100 TB, a drive holds at most 10^12 MB, and a speed is from 1 to 1,000,000
MB/s. A listed time is at most a year, and a message's delay at most ten minutes.

Names ignore case, spaces at their ends, the kind and number of spaces between their words, and
characters that can't be seen. In them, i, I, ı and İ are one letter, and a blank Braille character
is a space. Two vehicles can't differ only in their spaces, so "grip van" and "gripvan" can't both
be listed, and nor can "van 1 2" and "van 12".

## Warnings and limits
**Take care over the vehicles' names.** Names may mix alphabets, so two that only look alike, such
as "van" with a Latin a and "van" with a Cyrillic one, count as two vehicles. If they're really one,
a card can be cleared with both copies in it.

**A copy on an unplugged drive still counts,** even if the drive never comes back.

**A wiped clip's last copy can be erased.** A station that hasn't yet heard of a drive's failure may
erase an unverified copy that the failed drive had made useless.

**The plan isn't always the quickest.** It's a rule of thumb that goes by estimated times, and those
can be well out on a crowded drive. A card can then wait over twice as long as another drive or
source would have needed.

**A brief unplugging can cost minutes.** Stations don't wait for a drive whose cable is knocked.
Another drive starts its clip again at once, which is costly while a slow card is being read. With a
card of 100,000 MB at 90 MB/s and two drives of 900 MB/s, a two-second knock at second 500 brings
the card back at 0:31:35 and not 0:24:04.

**A very large shoot is slow to simulate.** A shoot of 4,800 clips on 8 drives takes about ten
seconds. A card of 30,000 small files on two drives takes about two, or four if they all have to be
replaced. Three such cards on eight drives take about half a minute, and longer if messages take
many seconds.

### How much room is enough
Every card is sure to be cleared if `copies` vehicles each have one drive that could hold the whole
shoot, meaning every clip of every fill, and those drives never fail, and come back whenever they're
unplugged. Every clip then ends with its copies too, unless none is left to read. The other drives
can be of any size.

With less, a card may be withheld, even if the drives have room to spare between them:
- Stations can't know whether a drive will come back, so they use the drives that are in and hold no
  room back. Say that three fills of 1,000 MB go to three drives of 2,000 MB in three vehicles. They
  all fit, but if one drive is out for the first two fills, those fill the other two. The third fill
  then has only one vehicle to go to, and is marked DO NOT WIPE. Drives of 3,000 MB are enough.
- A clip can't be split between drives, and the plan can miss a way to fit everything.
- Stations that haven't heard from each other yet may spend room on extra copies. With small clips
  and a poor network, those can run to hundreds or more, and withhold a card when room is tight.
- An idle drive may spend its room on a wiped card's clip just before a waiting card needs it. It
  holds none back, since that card's footage is still on the card, and a wiped clip's isn't.

## Clips side by side
With `--flat`, the paths leave out the numbered folders, so that a fill's clips are together for the
edit. It only changes the paths in `Clip locations`, and the timeline still calls a clip
`A/fill-1/002`. For the shoot above, `tmp/main examples/small.json --flat` lists these:

    path on each drive      MB  verified on
    A/fill-1/C0001.MP4  18,000  red (van), blue (car)
    A/fill-1/C0002.MP4   9,500  red (van), blue (car)
    A/fill-2/C0001.MP4  12,000  red (van), blue (car)

Clips of one fill that have the same name keep their numbered folders, since one would overwrite the
other. They're compared as other names are, and dots at the end make no difference either. A clip
that's named like a folder that's kept, such as `003` here, keeps its own too:

    A/fill-1/001/C0001.MP4
    A/fill-1/C0002.MP4
    A/fill-1/003/c0001.mp4
    A/fill-1/004/003

## When a drive fails
An unplugged drive's copies still count, but a failed drive's don't. The crew and its own station
know at once, and the other stations learn by messages. If it leaves a clip short, the crew refuses
any clearance for that card until it has its copies again.

Stations replace the missing copies, in any vehicle that lacks the clip, even for cards that were
wiped long ago. Waiting cards come first. A wiped card's clip is started when both of its drives
have half or more of their speed unused, and then goes on like any other copy. One that's written in
full can still be verified if its source fails.

The report goes by how things end. A failed drive is never a location. A wiped card's clip is `LOST`
if it has no verified copy, and the reason that it's short is `no copy is plugged in` if all of its
copies are out. A section before the messages counts the verified clips that each failed drive held:

    Failed drives
    red failed at 0:10:00 with 2 clips: all safe from 0:13:20
    blue failed at 0:20:00 with 1 clip: 0 short of copies, 1 lost

"All safe from" is the time since which all of those clips have had their copies without a break.

## How it works
**The stations have no leader** (src/station.stet). Each keeps a journal of what happens to its own
cards and drives, and resends that *news* until the others confirm it. From all the journals, it
builds a picture of the whole shoot (src/board.stet). After each change, it plans the copies for
every drive, and starts those for its own. Stations with the same news make the same plan, so they
divide the work without bargaining. A card's own station clears it, and the crew checks the
clearance against the card and the drives that are left before they wipe it.

**The plan serves the card with the least work left first** (src/planner.stet). Each copy goes to
the drive that would finish it soonest. Its *source* is the card, or a verified copy on another
drive if such a *relay* is quicker. But a copy doesn't start from a drive that's busy with other
cards' clips, if its own card is otherwise idle and at least as fast as the drive to be written.
Wiped cards' lost copies get the speed that's left.

**A slow copy is hurried if that would halve its time.** The margin keeps a copy from being handed
back and forth. There are three ways to do it:
- The copy changes source, if another could supply the rest in under half the time. It finishes its
  block of 64 MB first, and carries on from there. The timeline shows a pause and a resume.
- A drive with speed and room to spare *overtakes* it, if it can make and verify its own copy in
  under half the time that the slow one still needs. The slow copy is kept, in case the fast drive
  drops out, until verified copies make it useless.
- An idle drive with room to spare takes a copy that's paused or not yet begun, if it can finish in
  under half the time that the copy would otherwise wait.

A drive has speed to spare if it's reading nothing back, and the copies that it's writing, each at
its source's full speed, add up to half of its own speed or less. When it overtakes, its other
copies go on, and it carries on from any part of the clip that it has. Only the slow drive's station
knows how far a copy has got, so it has to offer the copy, which takes a message each way.

**Cards with a file for every frame are planned more loosely.** On a card with over 500 clips to go,
the plan only keeps the drives at work, and doesn't overtake single frames. When copies are quicker
than messages, as on poor wifi, drives don't wait to hear from the other stations, and take clips
from all over the card.

## What's proved
`stet prove` checks that these hold for every shoot and every fault. They say that nothing wrong
happens in a run that finishes, and not that a card is ever cleared, or how soon.

The proofs leave out some steps at either end, which are only tested:
- The simulator shoots the listed clips, and unplugs and fails drives at the listed times.
- The right spellings count as one name, for vehicles, cards and clips alike.
- The printed verdicts, the "needs 1 more" beside a short clip, `Failed drives` and the exit code
  match what happened.

**No card is wiped too soon** (src/simulation_rules.stet).
- Footage only leaves a card if, at that moment, each clip is verified in `copies` different
  vehicles, on drives that haven't failed. That goes by what the drives really hold. A drive that's
  unplugged still counts, even if it never comes back.
- At the end of a run, each fill that was shot is still on its card, or else each of its clips has
  been verified in that many vehicles. So if no drive fails, no footage is lost. That a failed
  drive's copies are replaced is only tested.
- A station only believes in copies that were really verified, and puts each in its drive's listed
  vehicle. When it hears of a failure, it stops counting that drive's copies, and no others.
- A station only clears the fill that's in its reader, and only once it knows of verified copies of
  each clip in `copies` vehicles. The crew only refuses that as short of copies if one of those
  drives has failed.
- A card is wiped only by a clearance for exactly what it holds now. One for an earlier fill or
  another card is refused.

**A verified copy is a good one** (src/drive.stet).
- A copy passes exactly if it's whole and has the camera's checksum, and its own drive has read back
  every block, in order and with no unplugging since the first. That damage changes the checksum is
  only tested.
- Writing, verifying or erasing one clip leaves all others on the drive alone, whatever their names,
  and a verified copy never changes.

**A station doesn't give up a copy that it knows is needed** (src/giving_way.stet,
src/station_rules.stet).
- A copy gives way, or pauses, when its clip has too many. By any one station's news, a clip's
  running copies never all give way to each other. One only gives way if the verified copies and
  those that go on are in its vehicle, or in `copies` vehicles. Stations with different news can
  still all pause for a while.
- A station only erases a copy that has just been found damaged, or that verified copies have made
  useless, by being in its vehicle or in `copies` vehicles. A good copy is never found damaged.
- Both go by the station's news, so it may count on a drive that has just failed, and erase what
  was the last copy of a wiped clip. That overtaking leaves room for later clips is only tested.

**A copy only changes to a good source** (src/sources.stet).
- The new source is the clip's card or a verified copy, and is plugged in as far as the station
  knows. The copy keeps its progress. When a station changes source is only tested, and what's
  really read and written is checked on every run.

**News is read whole and in order** (src/station_rules.stet, src/simulation_rules.stet).
- However messages are lost, repeated or delayed, a station reads another's news in order, with
  nothing skipped or read twice. It never takes another to have read more than it has.
- A station confirms all news that it gets, and keeps resending its own until that's confirmed.

**The location list names just the verified copies** (src/report.stet, src/layout.stet).
- It has one row for each clip that was shot, made from exactly the drives that hold a verified copy
  and haven't failed. Spelling out their names and laying out the table are only tested.
- A clip is only `LOST` if there's no such drive. It's `LOST` whenever there's none and its card was
  wiped, but looking up whether it was wiped is only tested.
- No two rows have the same path, whatever the cards and clips are called, with or without `--flat`.
  That compares them byte for byte, so two may look alike, as with a Latin A and a Greek one. That
  a drive which ignores case would keep them apart too is only tested.
- With `--flat`, a clip is in its numbered folder exactly if its name clashes with another clip of
  its fill, or with a folder that's kept there. What counts as a clash is only tested. Without
  `--flat`, every clip is in its folder.

## What's checked on every run
At each wipe, the simulator compares the drives' real contents with the footage, trusting no
checksum, and stops if any clip is in fewer vehicles than the crew asked for, leaving out failed
drives. It also stops if a station overfills a drive, relays from an unverified copy, erases from a
drive that's out, writes or reads back out of order, or tries to verify a copy too soon.

## What's only tested
`stet test --scripts` runs the tests. slow/large_shoots.sh tries more of the largest shoots, and is
run by hand.

**Cards come back, and the report is true.** These are tried on random shoots with every kind of
fault.
- Every card is cleared if there's enough room. A card is only withheld when no drive can take a
  missing copy.
- Stations with the same news agree on a plan.
- The printed verdicts and locations match the cards and drives. With `--flat`, the report is the
  same but for the paths.

**Cards don't wait needlessly.** These are tried on random shoots with prompt messages, unless a
line says otherwise.
- No card waits on a running copy that another source, or a drive with speed and room to spare,
  could finish in under half the time. Where copies share a card or a drive, that half is an
  estimate. A lone copy that can't be halved keeps its source, and is left to finish.
- A drive and a source never both stay idle for twice as long as they'd need for a copy that's
  paused or not yet begun. On a card of over ten clips, this only covers each clip's last copy.
- With one station, no copy starts from a busy drive when its idle card would do.
- On random poor networks, a card of frames takes little longer than it would to read it twice.
- On a fixed set of ordinary shoots, the average wait hasn't grown.

**Lost copies are replaced.** These are tried on random shoots in which drives fail.
- A clip only ends short if there's nothing to read or nowhere to write.
- The timeline says no more of a failed drive, and `Failed drives` matches a slow count.
- With prompt messages, a replacement never waits while its two drives are idle, and it's overtaken
  like any other copy.
- With one station, a replacement only starts with speed that waiting cards leave unused.

**Odd names and damage are caught.** These are tried on random names and blocks.
- Each name is printed as it was given. No two folders differ only in case, or in dots and spaces at
  the end.
- Case, the forms of i, spaces and invisible characters can't make one vehicle pass for two.
- With `--flat`, no clip would be stored under another's name or a folder's. The folders that are
  kept match a slow model.
- A change to one block of a clip changes its checksum.

**The rest is only tried on examples.** They cover relays, how soon cards come back, and resuming a
copy, also after it has given way on stale news. They also cover reading the file, shooting and
unplugging as listed, the reasons for a missing copy, the timeline and the exit codes.
