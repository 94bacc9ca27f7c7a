# Reviews

## 2027-01-06, of commit 7eda012
**No bug was found.** This was tried, from a project that imports the package:
- 520,000 random steps beside a separate model, with blocks of 1 to 65,536 bytes, sizes at each edge,
  and limits within a few blocks of those in use. It checked contents, best fit, when a call is
  refused, the report, and each image against one built from FORMAT.md.
- Images that were cut short, changed, doubled, forged, split oddly or stored inside one another, and
  odd texts as ids.
- Saving and loading a 4.6 GB file, and two million equal tails in four orders with half removed. A log
  that's closed after each of a million bytes. Each took under 5 s. The benchmark agrees with README.md.
- README.md's way of saving to disk, with 300,000 oddly named mails: killed while it ran, read during
  a save, reached through a link, and cut short.

### For the owner to decide
Each of these was seen. None breaks a stated rule, but each could hurt a user.
1. **An id that's handed out after a save can read someone else's file.** Save, add "Ann", load that
   image and add "Bob". Ann's id reads "Bob", with no warning. So does another store's id. README.md
   warns of both, but the first needs only a crash, if ids are kept apart from the image.
2. **A full folder may have less room after loading.** With a limit of 2, add 1,000, 3,000, 2,000 and
   2,000 bytes, remove the 3,000, and save. Adding 3,000 works in that store, and is refused as full
   in the loaded one. It has the same number of blocks, but its largest gap is smaller.
3. **The limit isn't a whole quota.** With a limit of 0, a million files of 128 bytes are all accepted,
   and take 205 MB.
4. **A quota can't be cut below what's in use** (NOTES.md's open question). In the first store of item
   2, a limit of 1 is refused, and it then still takes 3,000 more bytes.
5. **Removed files' records are kept for good, and the report leaves them out.** Add a million files,
   remove them all, save and load. The report says 0 bytes, the image has 9 MB, and loading takes
   228 MB. With the largest records, a 180 KB image with no files takes 1.3 GB, so a stranger's image
   could use up all memory.
6. **README.md's way of saving has no lock.** Two programs loaded one file at once, and added 5 and 7
   mails. Both saves succeeded, and the 5 were lost.
7. **`load_from` takes an empty piece to mean that more is coming.** If `next` marks the end with
   empty pieces, as many reading calls do, and never returns none, loading never ends.
