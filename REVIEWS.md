# Reviews
Items 6, 8, 9, 11 and 12 below have since been fixed, and item 4 is now NOTES.md's rule 19.

## 2027-01-06, of commit 7eda012
**No bug was found.** This was tried, from a project that imports the package:
- 520,000 random steps beside a separate model, with blocks of 1 to 65,536 bytes, sizes at each edge,
  and limits within a few blocks of those in use. It checked contents, best fit, when a call is
  refused, the report, and each image against one built from FORMAT.md.
- Images that were cut short, changed, doubled, forged, split oddly or stored inside one another, and
  odd texts as ids.
- Saving and loading a 4.6 GB file, and two million equal tails in four orders with half removed. A log
  that's closed after each of a million bytes. Each took under 5 s. The benchmark agrees with README.md.
- README.md's way of saving to disk, with 300,000 oddly named mails: killed while it ran, read during
  a save, reached through a link, and cut short.

### For the owner to decide
Each of these was seen. None breaks a stated rule, but each could hurt a user.
1. **An id that's handed out after a save can read someone else's file.** Save, add "Ann", load that
   image and add "Bob". Ann's id reads "Bob", with no warning. So does another store's id. README.md
   warns of both, but the first needs only a crash, if ids are kept apart from the image.
2. **A full folder may have less room after loading.** With a limit of 2, add 1,000, 3,000, 2,000 and
   2,000 bytes, remove the 3,000, and save. Adding 3,000 works in that store, and is refused as full
   in the loaded one. It has the same number of blocks, but its largest gap is smaller.
3. **The limit isn't a whole quota.** With a limit of 0, a million files of 128 bytes are all accepted,
   and take 205 MB.
4. **A quota can't be cut below what's in use** (NOTES.md's open question). In the first store of item
   2, a limit of 1 is refused, and it then still takes 3,000 more bytes.
5. **Removed files' records are kept for good, and the report leaves them out.** Add a million files,
   remove them all, save and load. The report says 0 bytes, the image has 9 MB, and loading takes
   228 MB. With the largest records, a 180 KB image with no files takes 1.3 GB, so a stranger's image
   could use up all memory.
6. **README.md's way of saving has no lock.** Two programs loaded one file at once, and added 5 and 7
   mails. Both saves succeeded, and the 5 were lost.
7. **`load_from` takes an empty piece to mean that more is coming.** If `next` marks the end with
   empty pieces, as many reading calls do, and never returns none, loading never ends.

## 2027-01-06, a second review, of commit 1187ab1
**No bug was found.** This looked where the first review didn't, again from importing projects:
- Builds for JavaScript and Wasm. Over 63,000 random steps, with blocks of 1 to 65,536 bytes, their
  images and reports matched the native build's. Their ids stayed right as generations passed 2^32 and
  2^53, and reached 2^56. `stet release` of the package passes.
- Eight simulated tasks that append to one store until it's full. A copied store that's changed apart
  from its original, a file appended to itself, and a `write` or `next` that fails with a `Problem`.
- Seven million removed ids in one Set, three million of them from one record. Loading a store whose
  blocks are numbered up to 40 million, with its limit cut to the 1.4 million in use.
- Loading 21 MB in pieces from 1 byte to the whole image, which took at most 1.3 s. At the edges of the
  largest block, `save_with`'s pieces stayed within 128 KiB.
- Real memory: 5,000 files of 4 MB, each cut down in turn, took 13 MB. Raising the limit at each
  refusal, 2,000 files that grow in step, and the report's text at the edges of each form.
- README.md's way of saving, when a write fails partway: the old file stays whole. A save keeps the
  file's permissions. Each flipped bit in the image's first 120 bytes was refused.

### For the owner to decide
These are beside the seven above. Each was seen. None breaks a stated rule, but each could hurt a user.

8. **In README.md's way of saving, the names have no checksum.** Save Ann's mail as 1.eml and Bob's as
   2.eml. Flip one bit of the first line, so that `"1.eml":"0-0"` becomes `"1.eml":"1-0"`. The file
   loads, and 1.eml reads Bob's mail, with no warning. Of that line's 240 one-bit changes, 67 loaded
   with a wrong name or a wrong mail.
9. **Truncating packed tails may free no block, and can leave a store larger than plain rounding.** Add
   10,000 files of 4,000 bytes, cut each to 200, and close it. The 2 MB still take 10,000 blocks, or
   42 MB, and a limit of 9,999 is refused, though README.md offers truncating as a way to lower it.
   Saving and loading brings that to 500 blocks, as does starting from files of 4,096 bytes.
10. **Open files can fill a quota that's nearly empty.** With a limit of 10, add ten files of 200 bytes,
    which take 1 block. Open each, and append 1 byte. Adding 129 bytes is now refused as full, with
    2,010 bytes stored in 40,960. Closing them brings it back to 1 block.
11. **Asking how much of a quota is used looks at every file.** The only way is
    `report().used_blocks()`, and README.md doesn't give its cost. Adding 200,000 mails of 1,000 bytes
    takes 0.1 s, and 57 s if that's asked after each. Twice the mails take at least four times as long.
12. **An importer can't export three of the package's types to Python.** With `--lib python`, an
    `export fn` that fails with `ImageProblem`, or returns a `Report` or a `FileInfo`, is refused as
    `not-exportable`. The same functions build for C, and one that fails with `Problem` builds for both.
