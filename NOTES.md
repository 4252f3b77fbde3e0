# Notes

## Open questions
- **Does a verified copy still count once its drive is unplugged?** Here it does: the copy was read
  back in full, and drives have to be unplugged to go home. A drive that breaks later isn't
  simulated, since that's what the copy in the other vehicle is for.
- **How many copies are required?** The spec doesn't say. The crew chooses, and it's 2 if they don't.
- **What does "soonest" mean when cards compete?** Here the card with the least copying left goes
  first, so that the director gets some card back early. It's a rule of thumb, and not a search for
  the best schedule.

## Rules that must always hold
1. A card is cleared only when every clip on it has the required number of verified copies, each in
   a different vehicle.
2. A damaged or unfinished copy never counts as verified.
3. An old clearance never wipes a card that has been refilled.
4. Different clips never overwrite each other, even with the same file name, and a verified copy is
   never changed or erased.
5. Unplugged drives and lost messages only delay a card. If enough drives with room come back, the
   card is cleared, and an interrupted copy carries on from where it stopped.
6. The location list names exactly the drives that hold a verified copy of each clip.
