# Notes

## Open questions about the spec
- **Should a store refuse another store's id?** It can't tell. With two stores, `b.remove(id)` with
  an id from `a` silently removes one of b's files, and `b.read(id)` returns it. To refuse that, each
  store would need a tag, from its caller or from Random, which every importer would have to grant.
- **Should a store outlive its process?** SPEC.md speaks of a disk, but gives no format and says
  nothing of restarts or crashes. The blocks are in memory, and nothing is saved.
- **Do files have names?** SPEC.md gives none. A file has an id, like an inode number, and callers
  keep their own names or folders. An id can be compared, but not printed, sorted or saved.
- **May a tail be moved to close a gap?** "Never alters a neighbor's bytes" is read strictly: a
  neighbor isn't even moved. So a tail needs one gap that's large enough, and two small gaps in a
  block don't add up: a store can refuse 1,500 bytes as full while a block has 2,096 free.
- **Does the room in a record count as space used?** The report counts all of it, for every file,
  and charges plain rounding nothing for records. So empty files, or files that end exactly on a
  block, take more here than with plain rounding. Neither side counts other bookkeeping, which is
  over 100 bytes for each file, and `max_blocks` limits neither that nor the records.
- **Should freed blocks be erased, or given back to the system?** They're only reused, so a store
  keeps the memory of its fullest moment, with removed files' bytes in it. No call can read those.

## Rules that must always hold
1. I read back exactly what I wrote, whatever forms my file has been through.
2. A closed file that fits inside its record never holds a data block.
3. Changing one tail never alters a neighbor's bytes.
4. A shared block is freed as soon as its last tail leaves, and no block is ever lost, freed twice
   or owned by two files.
5. A tail goes into the smallest gap that it fits, and takes a new block only if there's none.
6. A call that's refused changes nothing, and a full store still lets me close, truncate and remove.
7. The report tells me the space that's really used, and what plain rounding would use.
8. I'm told that the store is full only if my file can't be stored without moving another.
9. A removed file's id never finds anything again.
10. A store's memory goes by the most files and blocks that it has had at once, and not by how
    large each file has ever been.

## Other rules that a user would notice
- A file that's larger than its record's room has its tail in a block, even if the tail alone would
  fit in the record.
- A tail that's truncated stays where it is. One that grows is placed afresh, in the record if the
  whole file fits there.
- An open file that's cut down may keep a block until it's closed.
- If no block is free, an open file grows in the best gap, and so can be packed while it's open.
- A file has one open state and not a count, so opening it twice is refused.
- Truncating never extends a file with zeros.
