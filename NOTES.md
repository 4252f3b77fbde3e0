# Notes

## Open questions
1. Are "grip van" and "gripvan" one vehicle? Spellings that differ only in spacing are never to
   count as two, so for now listing both is refused. That also refuses "van 1 2" beside "van 12".
   Other names still differ by where their words break.

## Rules that must always hold
1. A card is wiped only if, at that moment, every clip on it has the required number of verified
   copies, each in a different vehicle, on drives that haven't failed.
2. A damaged or unfinished copy never counts as verified, and nor does one whose drive hasn't itself
   read back every block with no unplugging.
3. An old clearance never wipes a card that has been refilled.
4. Different clips never overwrite each other, even with the same file name or with `--flat`, and a
   verified copy is never changed or erased. It's only lost if its drive fails.
5. With enough room, unplugged drives, failed drives and lost messages only delay a card, and every
   clip ends with its copies unless none is left to read. An interrupted copy that's still needed
   carries on from where it stopped. Room is enough when `copies` vehicles each have a drive that
   could hold the whole shoot, that never fails, and that comes back whenever it's unplugged. Copies
   never change sources or drives for ever.
6. The location list names exactly the drives that hold a verified copy of each clip, and so never
   one that has failed.
7. A card never waits on a copy that another source, or a drive with speed and room to spare, could
   finish in under half the time. With prompt messages, that goes for an idle drive even if the copy
   is paused or not yet begun.
8. Of several copies of a clip that still needs one, they never all give way on the same news. No
   copy is erased unless it's damaged, or verified copies have made it useless.
9. However often a copy changes source, it's read only from the card or from verified copies, loses
   no progress, and counts only once it has been read back whole.
10. A wiped card's clip is only started with speed that waiting cards leave unused, and then goes
    on. It never waits while a drive that has it and one that could take it are both idle.
11. `--flat` only changes the paths in the location list, and never when a card is cleared or which
    drives get a clip.
12. Spellings that differ only in case, spacing or blank characters never count as two vehicles.
13. No change to the plan makes cards later on average on ordinary shoots.

## Other rules
- A verified copy still counts once its drive is unplugged, but not once it has failed.
- Drives that fail in the same second are all gone before any station acts. A failure happens even
  if it's listed for long after the last wipe.
- The crew goes by the copies that there are. A clearance that names a failed drive is still good if
  other copies make up for it.
- A replacement starts when half or more of the speed is unused at both ends, so that it needn't
  slow what's there. Clips with the fewest copies go first, then those that are begun, then the
  largest. A drive that's at work keeps the room that's planned for a waiting card's next clips.
- An unfinished copy of a lost clip isn't erased, so it keeps its room.
- A station that hasn't heard of a failure may erase an unfinished copy that the failed drive had
  made useless.
- A clip with no verified copy is short, and not lost, while it's still on its card.
- Stations never crash, and are never cut off for good.
- When room is tight, fitting the whole shoot comes before speed. But stations use the drives that
  are in, and hold no room back for one that's out. So with less than enough room, an unplugged
  drive can withhold a card for good, even if it comes back.
- Clips are spread, and not packed tightly, so a card can be withheld though some packing would fit.
- The camera is taken to write a checksum beside each clip, which is what a copy is verified
  against.
- A station reads any number of cards at once, and any drive can copy from any station's cards and
  drives. Only cards and drives limit the speed. The network's faults hit messages, and not footage.
- A card is only refilled after a wipe. If it's withheld, its later fills are never shot.
- A fill with no clips is cleared at once, and a card with no fills is listed as never used.
- Too few vehicles or too little room isn't an input error. The stations make what copies they can,
  and the report says what's missing and why.
- Another drive may take over an unplugged drive's copy. The unfinished one is erased once verified
  copies make it useless, and is never listed as a location.
- Relays from a drive don't count against its speed to spare. It starts any other copy that it can
  for the same card, or a more urgent one, before it overtakes, and those do count. So does less
  urgent work, unless it began before the offer could have arrived.
- The times that decide an overtaking or a change of source are estimates, which allow for other
  copies on the same cards and drives, but can be well out on a crowded one. The block of 64 MB that
  an overtaken drive is working on counts as still to do.
- A copy doesn't start from a drive that's being read or written for another card, if its own card
  is otherwise idle and at least as fast as the drive to be written.
- A source's time is that of copying the rest, without the read-back, and no faster than the drive
  can write. A copy that's about to change source is only overtaken if that halves its new time.
- A drive has room to spare for a clip if its vehicle, or `copies` others, could still take all the
  footage that they lack. Failing that, the rest of the shoot has to fit on the drives that are in,
  with the largest clip's room wasted on each. If the clip would move to a fuller vehicle, there
  also has to be room left over for half of that footage.
- A drive is idle if no copy reads or writes it. It only starts a waiting copy from a source that
  isn't at full speed, or with none if the copy is written in full. When room is tight, so may any
  drive with speed to spare. The wait that it has to halve is the plan's estimate.
- Past a card's next few clips, an idle drive takes the smallest, if that takes under half the time
  that the card still needs. It leaves a clip that would still be waiting for a slower drive's copy.
- A station's news is late if its last copy was verified before another station had confirmed its
  start, and until all have caught up. Its drives then count as idle while they're only read. They
  take clips from anywhere in the rest of the card, so that they seldom pick the same one, and read
  those from sources that seem to be busy.
- A card with over 500 clips to go isn't waiting on any one copy of 64 MB or less, so those aren't
  overtaken while they're all that it has running. Only its next six clips are planned, and none
  while they couldn't start.
- An overtaken copy pauses, unless it's being read back. A read-back goes on until verified copies
  make it useless, and starts again if its own drive is unplugged.
- Stations that haven't heard from each other yet may make a copy more than is required. It's kept.
- Two clips in one fill may have the same name. With `--flat`, both keep their numbered folders, and
  so does a clip that's named like a folder that's kept, such as `002`. None is renamed or refused.
  For this, clips' names are compared as cards' names are, so case and dots at the end make no
  difference.
- Names of stations, vehicles, drives and cards ignore case, surrounding spaces, the kind and number
  of spaces between words, and characters that can't be seen. Each is listed once. A card's or a
  clip's name has no slashes, and doesn't read as . or ..
- Wherever names are compared, i, I, ı and İ are one letter, and a blank Braille character (U+2800)
  is a space. Names are printed as they were listed.
- Cards whose names differ only by dots and spaces at the end count as listed twice, since Windows
  would give them one folder.
- An unknown field is an error, so that a misspelled `copies` doesn't quietly become 2.
- To keep the arithmetic in range, a clip is from 1 MB to 100 TB, a drive at most 10^12 MB, a speed
  from 1 to 1,000,000 MB/s, a listed time at most a year, and a message's delay at most ten minutes.
