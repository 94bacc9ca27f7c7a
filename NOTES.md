# Notes

## Open questions about the spec
None.

## Rules that must always hold
1. I read back exactly what I wrote, whatever forms my file has been through.
2. A closed file that fits inside its record never holds a data block.
3. Changing one tail never alters a neighbor's bytes.
4. A shared block is freed as soon as its last tail leaves, and no block is ever lost, freed twice
   or owned by two files.
5. A tail goes into the smallest gap that it fits, and takes a new block only if there's none.
6. A call that's refused changes nothing, and a full store still lets me close, truncate and remove.
7. The report tells me the space that's really used, and what plain rounding would use.
8. I'm told that the store is full only if my file can't be stored without moving another, or it
   uses more blocks than the limit that I asked for.
9. A removed file's id never finds anything again.
10. A store's memory goes by the most files and blocks that it has had at once, and not by how
    large each file has ever been.
11. What I saved is what I load: each id finds the same bytes, and a removed id finds nothing.
12. A store that I saved always loads, in no more blocks than it had.
13. Whatever bytes I load, I get a refusal or a store that keeps every rule.
14. Changing the limit never alters, moves or loses a file.
15. A store never grows past its current limit.
16. Saving as README.md shows never loses a mail that it said was saved, and a damaged file is
    refused.
17. Cutting a file down never takes more blocks, and never alters or moves another file.
18. Once it's closed, a tail that I cut has been given the smallest gap that it fits.
19. A limit below the blocks in use is refused as full, and the old one stays.

## Other rules that a user would notice
- A file that's larger than its record's room has its tail in a block, even if the tail alone would
  fit in the record.
- A packed tail that grows is placed afresh at once, in the record if the whole file fits there. If it
  was cut before that, closing doesn't place it again.
- An open file that's cut down may keep a block until it's closed.
- If no block is free, an open file grows in the best gap, and so can be packed while it's open.
- A file has one open state and not a count, so opening it twice is refused.
- Truncating never extends a file with zeros.
- An id is for its own store, and those loaded from its images. Another store's id isn't detected.
- No call moves a neighbor's tail, so gaps add up only on loading.
- The report charges each record's whole room, and no other bookkeeping.
- Freed blocks are reused, and not erased.
- The limit counts the blocks in use, whatever their numbers. So once it's been lowered, a tail may be
  in a block whose number is above it.
- A loaded store keeps the records of removed files, so that their ids stay missing. So the most files
  that it has had, for its memory and its image's size, counts those of the store that was saved.
- Loading has no limit on memory, and each record that an image really lists takes its whole room.
- A record that 2^56 files have been removed from is never used again. Only a forged image gets there.
- Empty input, or input that starts differently from an image, isn't an image. Any other that's cut
  short is damaged. A version is only unknown if its checksum is right, and is otherwise damaged.
