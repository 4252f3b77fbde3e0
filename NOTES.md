# Notes

## Rules that must always hold
1. A card is wiped only if, at that moment, every clip on it has the required number of verified
   copies, each in a different vehicle, on drives that haven't failed. Spellings that differ only in
   case, spacing or blank characters never count as two vehicles.
2. A copy counts as verified only if it's whole and undamaged, and its own drive has read back every
   block with no unplugging. However often it changes source, it's read only from the card or from
   verified copies, and loses no progress.
3. An old clearance never wipes a card that has been refilled.
4. Different clips never overwrite each other, even with the same file name or with `--flat`. A
   verified copy is never changed or erased, and is only lost if its drive fails. An unverified one
   is only erased if it's damaged, or if verified copies have made it useless.
5. With enough room, unplugged drives, failed drives and lost messages only delay a card, and every
   clip ends with its copies unless none is left to read. An interrupted copy that's still needed
   carries on from where it stopped. Room is enough when `copies` vehicles each have a drive that
   could hold the whole shoot, that never fails, and that comes back whenever it's unplugged. Copies
   never change sources or drives for ever.
6. The location list names exactly the drives that hold a verified copy of each clip, and so never
   one that has failed. `--flat` changes the paths in that list, and nothing else.
7. A card never waits on a copy that another source, or a drive with speed and room to spare, could
   finish in under half the time. With prompt messages, that goes for an idle drive even if the copy
   is paused or not yet begun. This rule has two limits:
   - The times are estimates. They allow for other copies on the same cards and drives, but can be
     well out on a crowded drive.
   - On a card with over 500 clips to go, single frames, meaning clips of 64 MB or less, aren't
     overtaken while they're all that the card has running.
8. Of several copies of a clip that still needs one, they never all give way on the same news.
9. A wiped card's clip is only started with speed that waiting cards leave unused, and then goes on.
   It never waits while a drive that has it and one that could take it are both idle.

## Other rules

### The simulated shoot
- The camera is taken to write a checksum beside each clip, which is what a copy is verified
  against.
- A station reads any number of cards at once, and any drive can copy from any station's cards and
  drives. Only cards and drives limit the speed. The network's faults hit messages, and not footage.
- Stations never crash, and are never cut off for good.
- A card is only refilled after a wipe. If it's withheld, its later fills are never shot.
- A fill with no clips is cleared at once, and a card with no fills is listed as never used.

### Input
- Each station, vehicle, drive and card is listed once, and its name is printed as it was listed.
  Cards whose names differ only by dots and spaces at the end count as listed twice, since Windows
  would give them one folder. A card's or a clip's name has no slashes, and doesn't read as . or ..
- An unknown field is an error, so that a misspelled `copies` doesn't quietly become 2.
- Too few vehicles or too little room isn't an input error. The stations make what copies they can,
  and the report says what's missing and why.

### Room
- When room is tight, fitting the whole shoot comes before speed.
- A drive has room to spare for a clip if its vehicle, or `copies` others, could still take all the
  footage that they lack. Failing that, the rest of the shoot has to fit on the drives that are in,
  with the largest clip's room wasted on each. If the clip would move to a fuller vehicle, there
  also has to be room left over for half of that footage.
- An extra copy that stations make before they hear from each other is kept once it's verified.

### Slow and waiting copies
- Relays from a drive don't count against its speed to spare. It starts any other copy that it can
  for the same card, or a more urgent one, before it overtakes, and those do count. So does less
  urgent work, unless it began before the offer could have arrived.
- An overtaken copy pauses, unless it's being read back. A read-back goes on until verified copies
  make it useless. The block that a slow drive is working on counts as still to do.
- A source's time is that of copying the rest, without the read-back, and no faster than the drive
  can write. A copy that's about to change source is only overtaken if that halves its new time.
- A drive is idle if no copy reads or writes it. It only starts a waiting copy from a source that
  isn't at full speed, or with none if the copy is written in full. When room is tight, so may any
  drive with speed to spare.
- Past a card's next few clips, an idle drive takes the smallest, if that takes under half the time
  that the card still needs. It leaves a clip that would still be waiting for a slower drive's copy.
- A station's news is late if its last copy was verified before another station had confirmed its
  start, and until all have caught up. Its drives then count as idle while they're only read, and
  may read from sources that seem to be busy.
- On a card with over 500 clips to go, only the next six are planned, and none while they couldn't
  start.

### Failed drives
- Drives that fail in the same second are all gone before any station acts. A failure happens even
  if it's listed for long after the last wipe.
- The crew goes by the copies that there are. A clearance that names a failed drive is still good if
  other copies make up for it.
- Of the clips to be replaced, those with the fewest copies go first, then those that are begun,
  then the largest. A drive that's at work keeps the room that's planned for a waiting card's next
  clips.
- A clip with no verified copy is short, and not lost, while it's still on its card.
- An unfinished copy of a lost clip isn't erased, so it keeps its room.
