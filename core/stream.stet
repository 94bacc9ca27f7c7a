// Writes and reads an image's fields in pieces, and keeps its checksum. FORMAT.md describes them.

import crc

// Fields are gathered into pieces of about this size, since each may cost the caller a system call.
const piece_size = 1 << 16

// One that's making a whole image keeps it all in `pending`.
pub type Writer {
  pub readonly is_whole: Bool,
  pending: List<u8> = [],
  checksum: u64 = 0,

  // All of the image so far, and that without its checksums.
  pub readonly written: ProofOnly<List<u8>> = proof_only([]),
  pub readonly fields: ProofOnly<List<u8>> = proof_only([]),
}
  claim @checksum == crc.crc64_of(0, @fields) and if @is_whole { @pending == @written }
  claim every method { @is_whole == old @is_whole }

pub fn Writer.new(is_whole: Bool) -> Writer { Writer { is_whole } }

pub fn Writer.put(edit self, bytes: [u8]) {
  claim @has_put(old self, bytes)

  proof checksum_continues(@fields, bytes)
  @checksum = crc.crc64(@checksum, bytes)
  @pending.extend(bytes)
  (@written, @fields) = (proof_only(@written + bytes), proof_only(@fields + bytes))
}

pub fn Writer.put_number(edit self, number: Size) {
  claim @has_put(old self, number_bytes(number))

  @put(u64(number).le_bytes())
}

// This is left out of later checksums. A CRC that takes in its own value forgets what came before.
pub fn Writer.put_checksum(edit self) {
  claim @written == old @written + checksum_bytes(@fields) and @fields == old @fields

  @pending.put_le64(@checksum)
  @written = proof_only(@written + checksum_bytes(@fields))
}

pub fn Writer.flush_if_full<E>(edit self, write: fn([u8]) fails E) fails E {
  claim @written == old @written and @fields == old @fields

  if @is_whole or @pending.size < piece_size { return }
  write(@pending)
  @pending.clear()
}

// Returns what hasn't been flushed.
pub fn Writer.finish(take self) -> List<u8> {
  claim if @is_whole { result == @written }

  take @pending
}

// Why an image was refused.
pub type ImageProblem = not_an_image | unknown_version | damaged

ImageProblem is Shown {
  fn text(self) -> Text {
    match self {
      :not_an_image => "this isn't an image of a store"
      :unknown_version => "the image has a version that this program doesn't know"
      :damaged => "the image is damaged"
    }
  }
}

// Each method calls `next` for as many pieces as it needs. The bytes from `at` on are still unread.
pub type Reader { buffer: List<u8> = [], at: Size = 0, checksum: u64 = 0 } where at <= buffer.size

pub fn Reader.new() -> Reader { Reader {} }

// Says whether there are `count` more bytes before the input ends.
pub fn Reader.has<E>(edit self, count: Size, next: fn() -> List<u8>? fails E) -> Bool fails E {
  while @buffer.size - @at < count {
    piece = next() else return false
    @buffer.remove_range(0, replace(edit @at, 0))
    @buffer.extend(piece)
  }

  true
}

pub fn Reader.bytes<E>(edit self, count: Size, next: fn() -> List<u8>? fails E) -> edit [u8]
    fails E | ImageProblem {
  if not @has(count, next) { fail ImageProblem.damaged }
  @checksum = crc.crc64(@checksum, @buffer[@at..@at + count])
  @at += count
  @buffer[@at - count..@at]
}

pub fn Reader.number<E>(edit self, next: fn() -> List<u8>? fails E) -> Size fails E | ImageProblem {
  Size.of(@bytes(8, next).load_le64(0)) else fail ImageProblem.damaged
}

pub fn Reader.check_checksum<E>(edit self, next: fn() -> List<u8>? fails E) fails E | ImageProblem {
  if not @has(8, next) or @buffer.load_le64(@at) != @checksum { fail ImageProblem.damaged }
  @at += 8
}

// The claims above are written in these terms.

pub spec fn number_bytes(number: Int) -> [u8] {
  opaque

  claim result.size == 8 and if 0 <= number < 1 << 64 { result.load_le64(0) == number }

  u64.wrap(number).le_bytes()
}

pub spec fn checksum_bytes(fields: [u8]) -> [u8] { number_bytes(crc.crc64_of(0, fields)) }

pub spec fn Writer.has_put(self, was: Writer, bytes: [u8]) -> Bool {
  @written == was.written + bytes and @fields == was.fields + bytes
}

// One part of an image with its checksum, given the fields of the parts before it.
pub spec fn sealed(earlier: [u8], fields: [u8]) -> [u8] {
  opaque

  fields + checksum_bytes(earlier + fields)
}

pub spec fn Writer.has_put_part(self, was: Writer, fields: [u8]) -> Bool {
  @written == was.written + sealed(was.fields, fields) and @fields == was.fields + fields
}

proof fn checksum_continues(first: [u8], second: [u8]) {
  decreases second.size
  claim crc.crc64_of(crc.crc64_of(0, first), second) == crc.crc64_of(0, first + second)

  if second.size > 0 { checksum_continues(first, second[..second.size - 1]) }
}
