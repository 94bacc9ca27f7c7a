// Writes an image's fields in pieces, and keeps its checksum. FORMAT.md says what they are.

import crc

// Fields are gathered into pieces of about this size, since each may cost the caller a system call.
const piece_size = 1 << 16

pub type Writer { pending: List<u8> = [], checksum: u64 = 0 }

pub fn Writer.new() -> Writer { Writer {} }

pub fn Writer.put(edit self, bytes: [u8]) {
  @checksum = crc.crc64(@checksum, bytes)
  @pending.extend(bytes)
}

pub fn Writer.put_number(edit self, number: Size) { @put(u64(number).le_bytes()) }

// This is left out of later checksums. A CRC that takes in its own value forgets what came before.
pub fn Writer.put_checksum(edit self) { @pending.put_le64(@checksum) }

pub fn Writer.flush_if_full<E>(edit self, write: fn([u8]) fails E) fails E {
  if @pending.size >= piece_size { @flush(write) }
}

pub fn Writer.flush<E>(edit self, write: fn([u8]) fails E) fails E {
  write(@pending)
  @pending.clear()
}
