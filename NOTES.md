# Notes

## Rules that must always hold
1. I read back exactly what I wrote, whatever forms my file has been through.
2. A closed file that fits inside its record never holds a data block.
3. Changing one file never alters or moves another, and changing the limit never alters, moves or
   loses any.
4. A shared block is freed as soon as its last tail leaves, and no block is ever lost, freed twice
   or owned by two files.
5. A tail goes into the smallest gap that it fits, and takes a new block only if there's none. That
   goes for a tail that I cut too, once its file is closed.
6. A store never uses more blocks than its current limit. A limit below the blocks in use is refused
   as full, and otherwise I'm told that it's full only if my file can't be stored without moving
   another.
7. A full store still lets me close, truncate and remove, and cutting a file down never takes more
   blocks.
8. A call that's refused changes nothing.
9. The report tells me the space that's really used, and what plain rounding would use.
10. A removed file's id never finds anything again.
11. A store's memory goes by the most files and blocks that it has had at once, and not by how
    large each file has ever been.
12. A store that I saved always loads, in no more blocks than it had. Each id finds the same bytes,
    and a removed id finds nothing.
13. Whatever bytes I load, I get a refusal or a store that keeps every rule.
14. Saving as README.md shows never loses a mail that it said was saved, and a damaged file is
    refused.

## Other rules that a user would notice
- A packed tail that grows is placed afresh at once, in the record if the whole file fits there. If it
  was cut before that, closing doesn't place it again.
- An open file that's cut down may keep a block until it's closed.
- The report charges each record's whole room, and no other bookkeeping.
- The limit counts the blocks in use, whatever their numbers. So once it's been lowered, a tail may be
  in a block whose number is above it.
- For a loaded store's memory and its image's size, the most files that it has had counts those of the
  store that was saved, since it keeps their records.
- Empty input, or input that starts differently from an image, isn't an image. Any other that's cut
  short is damaged. A version is only unknown if its checksum is right, and is otherwise damaged.
