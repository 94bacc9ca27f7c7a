// Writes and reads an image's fields in pieces, and keeps its checksum. FORMAT.md describes them.

import crc

// Fields are gathered into pieces of about this size, since each may cost the caller a system call.
const piece_size = 1 << 16

pub type Writer { pending: List<u8> = [], checksum: u64 = 0 }

pub fn Writer.new() -> Writer { Writer {} }

pub fn Writer.put(edit self, bytes: [u8]) {
  @checksum = crc.crc64(@checksum, bytes)
  @pending.extend(bytes)
}

pub fn Writer.put_number(edit self, number: Size) { @put(u64(number).le_bytes()) }

// This is left out of later checksums. A CRC that takes in its own value forgets what came before.
pub fn Writer.put_checksum(edit self) { @pending.put_le64(@checksum) }

pub fn Writer.flush_if_full<E>(edit self, write: fn([u8]) fails E) fails E {
  if @pending.size >= piece_size { @flush(write) }
}

pub fn Writer.flush<E>(edit self, write: fn([u8]) fails E) fails E {
  write(@pending)
  @pending.clear()
}

// Why an image was refused.
pub type ImageProblem = not_an_image | unknown_version | damaged

ImageProblem is Shown {
  fn text(self) -> Text {
    match self {
      :not_an_image => "this isn't an image of a store"
      :unknown_version => "the image has a version that this program doesn't know"
      :damaged => "the image is damaged"
    }
  }
}

// Each method calls `next` for as many pieces as it needs. The bytes from `at` on are still unread.
pub type Reader { buffer: List<u8> = [], at: Size = 0, checksum: u64 = 0 } where at <= buffer.size

pub fn Reader.new() -> Reader { Reader {} }

// Says whether there are `count` more bytes before the input ends.
pub fn Reader.has<E>(edit self, count: Size, next: fn() -> List<u8>? fails E) -> Bool fails E {
  while @buffer.size - @at < count {
    piece = next() else return false
    @buffer.remove_range(0, replace(edit @at, 0))
    @buffer.extend(piece)
  }

  true
}

pub fn Reader.bytes<E>(edit self, count: Size, next: fn() -> List<u8>? fails E) -> edit [u8]
    fails E | ImageProblem {
  if not @has(count, next) { fail ImageProblem.damaged }
  @checksum = crc.crc64(@checksum, @buffer[@at..@at + count])
  @at += count
  @buffer[@at - count..@at]
}

pub fn Reader.number<E>(edit self, next: fn() -> List<u8>? fails E) -> Size fails E | ImageProblem {
  Size.of(@bytes(8, next).load_le64(0)) else fail ImageProblem.damaged
}

pub fn Reader.check_checksum<E>(edit self, next: fn() -> List<u8>? fails E) fails E | ImageProblem {
  if not @has(8, next) or @buffer.load_le64(@at) != @checksum { fail ImageProblem.damaged }
  @at += 8
}
