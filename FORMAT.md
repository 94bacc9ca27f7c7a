# The image format, version 1

Later versions of the package have to load these images, so a change to anything here needs a new
version number.

A *number* is 8 bytes, unsigned and little-endian. A *checksum* is a number: the CRC-64 that xz uses
(CRC-64/XZ), of all the bytes before it in the image, leaving out the earlier checksums.

An image has four parts, with nothing between or after them. Each ends with a checksum, so a reader
can check one part before it relies on it for the next.

| Part | Field | Bytes | Value |
|-|-|-|-|
| Start | Signature | 8 | The ASCII text `TAILSIMG` |
| | Version | 8 | 1 |
| | Checksum | 8 | |
| Header | `block_size` | 8 | 1 to 65,536 |
| | `record_capacity` | 8 | Less than `block_size` |
| | `max_blocks` | 8 | 0 to 2^32 |
| | Number of records | 8 | |
| | Checksum | 8 | |
| Records | For each record, in order: its generation | 8 | 0 to 2^56, and less than 2^56 if it has a file |
| | and whether it has a file | 1 | 1 or 0 |
| | After the last, a checksum | 8 | |
| Files | For each file: its record's number, from 0 | 8 | Each record that has a file, once |
| | its size | 8 | |
| | and its contents | The size | |
| | After the last, a checksum | 8 | |

So an image takes 80 bytes, 9 for each record and 16 for each file, as well as the contents.

Every version will have the same Start, apart from its number. That's how a reader tells a later
version from a damaged one.

## Ids
A record's generation is the number of files that have been removed from it. A file's id is its
record's number and generation, and its text is those two in decimal, without leading zeros and with
a hyphen between them, such as `12-0`.

## The order of the files
An image doesn't say where a file's bytes go. A reader stores the files one at a time, in the image's
order, and gives each tail the best fit. If they don't fit in `max_blocks`, the image is damaged.

A writer has to **list files next to each other if their tails share a block.** That's what keeps
the loaded store from needing more blocks than the saved one. Once a tail of such a group has started
a new block, the rest of the group fit in that block too, so each group starts at most one. An open
file's partial last block is a group of one. Other orders, even the largest first, can need more.
