# safewipe

Simulates copying stations that spread a shoot's camera cards over drives, and says when each card
is safe to wipe and where each clip is. It touches no real cards or drives.

    stet build
    tmp/main examples/music-video.json

prints

    Wipe clearances
    card  fill  clips  handed in  verdict
    A        1      2    0:00:00  cleared and wiped at 0:06:08
    A        2      1    0:16:08  cleared and wiped at 0:20:25
    B        1      1    0:00:30  cleared and wiped at 0:02:07

    Clip locations
    path on each drive          MB  verified on
    A/fill-1/001/C0001.MP4  18,000  red (van), blue (car)
    A/fill-1/002/C0002.MP4   9,500  red (van), blue (car)
    A/fill-2/001/C0001.MP4  12,000  red (van), blue (car)
    B/fill-1/001/C0001.MP4   4,200  red (van), blue (car)

    Messages: 144 sent, 29 lost

`--timeline` first prints each copy, pause and wipe, and `--seed N` draws other faults. The same file
and seed always give the same output. It exits with 0 if every card was cleared, 1 if one is marked
DO NOT WIPE, 2 for bad input, and 3 if the output was lost.

## The shoot file
It's JSON, as in [examples/music-video.json](examples/music-video.json). Sizes are in whole
megabytes, and speeds in megabytes a second.

| Field | What it holds |
|-|-|
| `copies` | How many vehicles each clip has to be verified in. It's 2 by default. |
| `stations`, `vehicles` | Lists of names. |
| `drives` | Each has a `name`, the `station` it's plugged into, the `vehicle` it goes home in, `megabytes` and `speed`. The optional `unplugged` lists `{"at": 150, "until": 240}`, in seconds from the start. With no `until`, it never comes back. |
| `cards` | Each has a `name`, the `station` that reads it, `speed` and `fills`. A fill has `clips`, each with a `name` and `megabytes`, and is handed in `shoot_seconds` (0 by default) after the start or the card's last wipe. |
| `faults` | Optional. `lost_percent` and `repeated_percent` of messages and `damaged_percent` of copies are each from 0, the default, to 99. A message takes up to `max_delay_ms`, which is 10 by default. |

## How much room is enough
Every card is sure to be cleared if `copies` vehicles each have one drive that could hold the whole
shoot, meaning every clip of every fill, and those drives come back whenever they're unplugged. The
other drives can be of any size.

With less, a card may be withheld, even if the drives have room to spare between them:
- Stations can't know whether a drive will come back, so they use the drives that are in and hold no
  room back. Say that three fills of 1,000 MB go to three drives of 2,000 MB in three vehicles. They
  all fit, but if one drive is out for the first two fills, those fill the other two. The third fill
  then has only one vehicle to go to, and is marked DO NOT WIPE. Drives of 3,000 MB are enough.
- A clip can't be split between drives, and the plan can miss a way to fit everything.
- Stations that haven't heard from each other yet may spend room on an extra copy.

## How it works
There's no leader. Each station (src/station.stet) keeps a journal of its own cards and drives, and
resends it until the others confirm it. From all the journals it builds a board, plans the copies for
every drive, and starts those for its own. The plan (src/planner.stet) serves the card with the least
work left first, and relays from verified copies when that's quicker than the card. A card's own
station clears it, and the crew checks the clearance against the card before they wipe it.

An idle drive with room to spare overtakes a slow copy if it can make and verify its own in under
half the time that the slow one still needs (src/overtaking.stet). It carries on from any part that
it has. Only the slow drive's station knows how far that has got, so it offers the copy, which takes
a message each way. The slow copy is kept, in case the fast drive drops out, until verified copies
make it useless.

## What's proved
- A drive gives a receipt exactly when its copy is whole and has the camera's checksum. No other code
  can make one.
- Every clearance holds, for each clip, receipts from as many different vehicles as it requires. So
  if fewer vehicles than that are lost, each clip has a verified copy in one that arrives.
- A card is wiped only by a clearance for exactly what it holds now. One for an earlier fill or
  another card is refused.
- Each recorded clip is identified by its card, fill and position. Writing, verifying or erasing one
  leaves all others on the drive alone, whatever their names, and a verified copy never changes.
- Reading any excerpt of a journal gives the next entries in order, with none skipped or repeated.
  That stations send and count excerpts correctly is only tested.

## What's checked on every run
At each wipe, the simulator compares the drives' real contents with the footage, and stops if any
clip is in fewer vehicles than the crew asked for. It also stops if a station overfills a drive or
relays from an unverified copy.

## What's only tested
On random shoots with every kind of fault: that every card is cleared if there's enough room, that a
card is withheld only when no drive can take a missing copy, that stations agree on a plan, that the
report matches the drives, and that no two clips share a path. On random shoots with ample room and
prompt messages: that no card waits on a copy that an idle drive could make in under half the time,
and that a lone copy is otherwise left to finish. Resuming, relaying and how soon cards come back are
tested on examples.

The plan is a rule of thumb, so it isn't always the quickest. A shoot of 4,800 clips on 8 drives
takes about fifteen seconds to simulate.
