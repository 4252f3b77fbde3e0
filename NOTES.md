# Notes

## Open questions
- **Does a verified copy still count once its drive is unplugged?** Here it does: the copy was read
  back in full, and drives have to be unplugged to go home. A drive that breaks later isn't
  simulated, since that's what the copy in the other vehicle is for.
- **How many copies are required?** The spec doesn't say. The crew chooses, and it's 2 if they don't.
- **What does "soonest" mean when cards compete?** Here the card with the least copying left goes
  first, so that the director gets some card back early. It's a rule of thumb, and not a search for
  the best schedule. When room is tight, fitting the whole shoot comes before speed.
- **Can a station fail?** The spec names only unplugged drives and lost messages, so stations never
  crash and are never cut off for good.

## Rules that must always hold
1. A card is cleared only when every clip on it has the required number of verified copies, each in
   a different vehicle.
2. A damaged or unfinished copy never counts as verified.
3. An old clearance never wipes a card that has been refilled.
4. Different clips never overwrite each other, even with the same file name, and a verified copy is
   never changed or erased.
5. Unplugged drives and lost messages only delay a card. If enough drives with room come back, the
   card is cleared, and an interrupted copy that's still needed carries on from where it stopped.
6. The location list names exactly the drives that hold a verified copy of each clip.

## Other rules
- The camera is taken to write a checksum beside each clip, which is what a copy is verified against.
- A station reads any number of cards at once, and any drive can copy from any station's cards and
  drives. Only cards and drives limit the speed. The network's faults hit messages, and not footage.
- A card is only refilled after a wipe. If it's withheld, its later fills are never shot.
- A fill with no clips is cleared at once, and a card with no fills is listed as never used.
- Too few vehicles or too little room isn't an input error. The stations make what copies they can,
  and the report says what's missing and why.
- Another drive may take over an unplugged drive's copy. The unfinished one is erased once verified
  copies make it useless, and is never listed as a location.
- Stations that haven't heard from each other yet may make a copy more than is required. It's kept.
- Two clips in one fill may have the same name.
- Names of stations, vehicles, drives and cards ignore case and surrounding spaces, and each is
  listed once. A card's or a clip's name has no slashes, and isn't . or ..
- An unknown field is an error, so that a misspelled `copies` doesn't quietly become 2.
- To keep the arithmetic in range, a clip is from 1 MB to 100 TB, a drive at most 10^12 MB, a speed
  from 1 to 1,000,000 MB/s, a listed time at most a year, and a message's delay at most ten minutes.
