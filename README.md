# safewipe

Simulates copying stations that spread a shoot's camera cards over drives, and says when each card
is safe to wipe and where each clip is. It touches no real cards or drives.

    stet build
    tmp/main examples/music-video.json

prints

    Wipe clearances
    card  fill  clips  handed in  verdict
    A        1      2    0:00:00  cleared and wiped at 0:06:08
    A        2      1    0:16:08  cleared and wiped at 0:20:00
    B        1      1    0:00:30  cleared and wiped at 0:02:07

    Clip locations
    path on each drive          MB  verified on
    A/fill-1/001/C0001.MP4  18,000  red (van), blue (car)
    A/fill-1/002/C0002.MP4   9,500  red (van), blue (car)
    A/fill-2/001/C0001.MP4  12,000  red (van), blue (car)
    B/fill-1/001/C0001.MP4   4,200  red (van), blue (car)

    Messages: 148 sent, 30 lost

`--timeline` first prints each copy, pause and wipe, and `--seed N` draws other faults. The same
file and seed always give the same output. It exits with 0 if all is safe, 1 if a card is marked DO
NOT WIPE or a clip ends short of copies or lost, 2 for bad input, and 3 if the output was lost.

## Clips side by side
`--flat` leaves out the numbered folders, so that a fill's clips are together for the edit. It only
changes the paths in `Clip locations`, and the timeline still calls a clip `A/fill-1/002`.

    tmp/main examples/music-video.json --flat

lists

    path on each drive      MB  verified on
    A/fill-1/C0001.MP4  18,000  red (van), blue (car)
    A/fill-1/C0002.MP4   9,500  red (van), blue (car)
    A/fill-2/C0001.MP4  12,000  red (van), blue (car)
    B/fill-1/C0001.MP4   4,200  red (van), blue (car)

Clips of one fill that have the same name keep their numbered folders, since one would overwrite the
other. Case, spacing, characters that can't be seen and dots at the end make no difference to that.
A clip that's named like a folder that's kept, such as `003` here, keeps its own too:

    A/fill-1/001/C0001.MP4
    A/fill-1/C0002.MP4
    A/fill-1/003/c0001.mp4
    A/fill-1/004/003

## The shoot file
It's JSON, as in [examples/music-video.json](examples/music-video.json). Sizes are in whole
megabytes, and speeds in megabytes a second.

| Field | What it holds |
|-|-|
| `copies` | How many vehicles each clip has to be verified in. It's 2 by default. |
| `stations`, `vehicles` | Lists of names. |
| `drives` | Each has a `name`, the `station` it's plugged into, the `vehicle` it goes home in, `megabytes` and `speed`. The optional `unplugged` lists `{"at": 150, "until": 240}`, in seconds from the start. With no `until`, it never comes back. At the optional `fails_at`, also in seconds, it's gone for good with all that it holds. |
| `cards` | Each has a `name`, the `station` that reads it, `speed` and `fills`. A fill has `clips`, each with a `name` and `megabytes`, and is handed in `shoot_seconds` (0 by default) after the start or the card's last wipe. |
| `faults` | Optional. `lost_percent` and `repeated_percent` of messages and `damaged_percent` of copies are each from 0, the default, to 99. A message takes up to `max_delay_ms`, which is 10 by default. |

A clip is from 1 MB to 100 TB, a drive holds at most 10^12 MB, and a speed is from 1 to 1,000,000
MB/s. A listed time is at most a year, and a message's delay at most ten minutes.

Names ignore case, odd spaces and characters that can't be seen. In them, i, I, ı and İ are one
letter, and a blank Braille character is a space. Two vehicles can't differ only in their spaces.

**Take care over the vehicles' names.** Names may mix alphabets, so two that only look alike, such
as "van" with a Latin a and "van" with a Cyrillic one, count as two vehicles. If they're really one,
a card can be cleared with both copies in it.

## When a drive fails
An unplugged drive's copies still count, but a failed drive's don't. The crew and its own station
know at once, and the other stations learn by messages. If it leaves a clip short, the crew refuses
any clearance for that card until it has its copies again.

Stations replace the missing copies, in any vehicle that lacks the clip, even for cards that were
wiped long ago. Waiting cards come first. A wiped card's clip is started when both of its drives
have half or more of their speed unused, and then goes on like any other copy. One that's written in
full can still be verified if its source fails.

The report goes by how things end. A failed drive is never a location. A wiped card's clip is `LOST`
if it has no verified copy, and the reason that it's short is `no copy is plugged in` if all of its
copies are out. A section before the messages counts the verified clips that each failed drive held:

    Failed drives
    red failed at 0:10:00 with 2 clips: all safe from 0:13:20
    blue failed at 0:20:00 with 1 clip: 0 short of copies, 1 lost

"All safe from" is the time since which all of those clips have had their copies without a break.

## How much room is enough
Every card is sure to be cleared if `copies` vehicles each have one drive that could hold the whole
shoot, meaning every clip of every fill, and those drives never fail, and come back whenever they're
unplugged. Every clip then ends with its copies too, unless none is left to read. The other drives
can be of any size.

With less, a card may be withheld, even if the drives have room to spare between them:
- Stations can't know whether a drive will come back, so they use the drives that are in and hold no
  room back. Say that three fills of 1,000 MB go to three drives of 2,000 MB in three vehicles. They
  all fit, but if one drive is out for the first two fills, those fill the other two. The third fill
  then has only one vehicle to go to, and is marked DO NOT WIPE. Drives of 3,000 MB are enough.
- A clip can't be split between drives, and the plan can miss a way to fit everything.
- Stations that haven't heard from each other yet may spend room on extra copies. With small clips
  and a poor network, those can run to hundreds or more, and withhold a card when room is tight.
- An idle drive may spend its room on a wiped card's clip just before a waiting card needs it. It
  holds none back, since that card's footage is still on the card, and a wiped clip's isn't.

## How it works
There's no leader. Each station (src/station.stet) keeps a journal of its own cards and drives, and
resends it until the others confirm it. From all the journals it builds a board, plans the copies
for every drive, and starts those for its own. The plan (src/planner.stet) serves the card with the
least work left first, and relays from verified copies when that's quicker than the card. Wiped
cards' lost copies get the speed that's left (src/planner/recovery.stet). A card's own station clears it,
and the crew checks the clearance against the card and the drives that are left before they wipe it.

A drive has speed to spare if it's reading nothing back, and the copies that it's writing, each at
its source's full speed, add up to half of its own speed or less. With room to spare too, it
overtakes a slow copy if it can make and verify its own in under half the time that the slow one
still needs (src/overtaking.stet). Its other copies go on, and it carries on from any part of the
clip that it has. Only the slow drive's station knows how far that has got, so it offers the copy,
which takes a message each way. The slow copy is kept, in case the fast drive drops out, until
verified copies make it useless.

A copy changes source if the card, or a verified copy on a drive that's in, could supply the rest in
under half the time. It finishes its block of 64 MB first, and carries on from there. The timeline
shows a pause and a resume. A copy doesn't start from a drive that's busy with other cards' clips,
if its own card is otherwise idle and at least as fast as the drive to be written.

An idle drive with room to spare also takes a copy that's paused or not yet begun, if it can finish
in under half the time that the copy would otherwise wait, from a source that isn't at full speed
(src/planner/idle_drives.stet). When a station's copies are quicker than its messages, as with frames on
poor wifi, its drives don't wait to hear from the others, and take clips from all over the card.

All of these times are estimates, and **they can be well out on a crowded drive.** A card can then
wait over twice as long as another drive or source would have needed.

## What's proved
These hold for every shoot and every fault. They say that nothing wrong happens in a run that
finishes, and not that a card is ever cleared, or how soon.

The proofs leave out some steps at either end, which are only tested:
- that the simulator shoots the listed clips, and unplugs and fails drives at the listed times
- which spellings count as one name, for vehicles, cards and clips alike
- the printed verdicts, the "needs 1 more" beside a short clip, `Failed drives` and the exit code

**No card is wiped too soon** (src/simulation_rules.stet).
- Footage only leaves a card if, at that moment, each clip is verified in `copies` different
  vehicles, on drives that haven't failed. That goes by what the drives really hold. A drive that's
  unplugged still counts, even if it never comes back.
- At the end of a run, each fill that was shot is still on its card, or else each of its clips has
  been verified in that many vehicles. So if no drive fails, no footage is lost. That a failed
  drive's copies are replaced is only tested.
- A station only believes in copies that were really verified, and puts each in its drive's listed
  vehicle. When it hears of a failure, it stops counting that drive's copies, and no others.
- A station only clears the fill that's in its reader, and only once it knows of verified copies of
  each clip in `copies` vehicles. The crew only refuses that as short of copies if one of those
  drives has failed.
- A card is wiped only by a clearance for exactly what it holds now. One for an earlier fill or
  another card is refused.

**A verified copy is a good one** (src/drive.stet).
- A copy passes exactly if it's whole and has the camera's checksum, and its own drive has read back
  every block, in order and with no unplugging since the first. That damage changes the checksum is
  only tested.
- Writing, verifying or erasing one clip leaves all others on the drive alone, whatever their names,
  and a verified copy never changes.

**A station doesn't give up a copy that it knows is needed** (src/giving_way.stet,
src/station_rules.stet).
- By any one station's news, a clip's running copies never all give way to each other. One only
  gives way if the verified copies and those that go on are in its vehicle, or in `copies` vehicles.
  Stations with different news can still all pause for a while.
- A station only erases a copy that has just been found damaged, or that verified copies have made
  useless, by being in its vehicle or in `copies` vehicles. A good copy is never found damaged.
- Both go by the station's news, so it may count on a drive that has just failed, and erase what
  was the last copy of a wiped clip. That overtaking leaves room for later clips is only tested.

**A copy only changes to a good source** (src/sources.stet).
- The new source is the clip's card or a verified copy, and is plugged in as far as the station
  knows. The copy keeps its progress. When a station changes source is only tested, and what's
  really read and written is checked on every run.

**News is read whole and in order** (src/station_rules.stet, src/simulation_rules.stet).
- However messages are lost, repeated or delayed, a station reads another's news in order, with
  nothing skipped or read twice. It never takes another to have read more than it has.
- A station confirms all news that it gets, and keeps resending its own until that's confirmed.

**The location list names just the verified copies** (src/report.stet, src/layout.stet).
- It has one row for each clip that was shot, made from exactly the drives that hold a verified copy
  and haven't failed. Spelling out their names and laying out the table are only tested.
- A clip is only `LOST` if there's no such drive. It's `LOST` whenever there's none and its card was
  wiped, but looking up whether it was wiped is only tested.
- No two rows have the same path, whatever the cards and clips are called, with or without `--flat`.
  That compares them byte for byte, so two may look alike, as with a Latin A and a Greek one. That
  a drive which ignores case would keep them apart too is only tested.
- With `--flat`, a clip is in its numbered folder exactly if its name clashes with another clip of
  its fill, or with a folder that's kept there. What counts as a clash is only tested. Without
  `--flat`, every clip is in its folder.

## What's checked on every run
At each wipe, the simulator compares the drives' real contents with the footage, trusting no
checksum, and stops if any clip is in fewer vehicles than the crew asked for, leaving out failed
drives. It also stops if a station overfills a drive, relays from an unverified copy, erases from a
drive that's out, writes or reads back out of order, or tries to verify a copy too soon.

## What's only tested
On random shoots with every kind of fault: that every card is cleared if there's enough room, that a
card is withheld only when no drive can take a missing copy, that stations agree on a plan, and that
the printed verdicts and locations match the cards and drives. On random shoots with prompt
messages: that no card waits on a running copy that another source, or a drive with speed and room
to spare, could finish in under half the time, and that a lone copy otherwise keeps its source and
is left to finish. Where copies share a card or a drive, that half is an estimate. Also that a drive
and a source never both stay idle for twice as long as they'd need for a copy that's paused or not
yet begun. On a card of over ten clips, that only covers each clip's last copy. With one station:
that no copy starts from a busy drive when its idle card would do. On random poor networks: that a
card of frames takes little longer than it would to read it twice. On a fixed set of ordinary
shoots: that the average wait hasn't grown.

On random odd names: that each is printed as it was given, that no two folders differ only in case
or in dots and spaces at the end, and that case, the forms of i, spaces and invisible characters
can't make one vehicle pass for two. On random blocks: that a change to one changes the checksum.

On random shoots in which drives fail: that a clip only ends short if there's nothing to read or
nowhere to write, that the timeline says no more of a failed drive, and that `Failed drives` matches
a slow count. With prompt messages: that a replacement never waits while its two drives are idle,
and is overtaken like any other copy. With one station: that it only starts with unused speed.

With `--flat`, on random shoots: that the report is the same but for the paths. On random names:
that no clip would be stored under another's name or a folder's, and that the folders that are kept
are those of a slow model.

On examples: resuming, also after giving way on stale news; relaying; how soon cards come back; that
the simulator shoots the listed clips and unplugs drives at the listed times; the rest of reading
the file; the reasons for a missing copy; the timeline; and the exit codes.

The plan is a rule of thumb, so it isn't always the quickest. A shoot of 4,800 clips on 8 drives
takes about ten seconds to simulate, and a card of 30,000 small files on two drives about two, or
four if they all have to be replaced. Three such cards on eight drives take about half a minute, and
longer if messages take many seconds. slow/large_shoots.sh tries more shoots of that size.

Stations don't wait for a knocked drive. Another drive starts its clip again at once, so a knock
while a slow card is being read can cost minutes. With a card of 100,000 MB at 90 MB/s and two
drives of 900 MB/s, a two-second knock at second 500 brings the card back at 0:31:35 and not
0:24:04.
