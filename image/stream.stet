// Writes and reads an image's fields in pieces, and keeps its checksum. FORMAT.md describes them.
//
// `Writer` and `Reader` each have two modes. Working in pieces spares the caller a second copy of
// the store. Working on a whole image is there for the proofs: the claims that `load` gives back
// what `save` saved have to name all of the image's bytes, and they can't name those that a closure
// has been given or has yet to return.
//
// A closure can't be stored, so the methods take it as a parameter in both modes. With a whole
// image they never call it.

import crc
import streams
import ../tails { ImageProblem }

// Fields are gathered into pieces of about this size, since each may cost the caller a system call.
const piece_size = 1 << 16

// Turns fields into an image's bytes, which gather in `pending`. If it's making a whole image, they
// stay there until `finish`. Otherwise `flush_if_full` passes them to `write`, a piece at a time.
pub type Writer {
  pub readonly is_whole: Bool,
  pending: List<u8> = [],
  checksum: u64 = 0,

  // All of the image so far, and that without its checksums.
  pub readonly written: ProofOnly<List<u8>> = proof_only([]),
  pub readonly fields: ProofOnly<List<u8>> = proof_only([]),
}
  claim @checksum == crc.crc64_of(0, @fields) and if @is_whole { @pending == @written }
  claim every method { @is_whole == old @is_whole }

pub fn Writer.whole() -> Writer { Writer { is_whole: true } }

pub fn Writer.in_pieces() -> Writer { Writer { is_whole: false } }

pub fn Writer.put(edit self, bytes: [u8]) {
  claim @has_put(old self, bytes)

  @checksum = crc.crc64(@checksum, bytes)
  @pending.extend(bytes)
  (@written, @fields) = (proof_only(@written + bytes), proof_only(@fields + bytes))
}

pub fn Writer.put_number(edit self, number: Size) {
  claim @has_put(old self, number_bytes(number))

  @put(u64(number).le_bytes())
}

// This is left out of later checksums. A CRC that takes in its own value forgets what came before.
pub fn Writer.put_checksum(edit self) {
  claim @written == old @written + checksum_bytes(@fields) and @fields == old @fields

  @pending.put_le64(@checksum)
  @written = proof_only(@written + checksum_bytes(@fields))
}

pub fn Writer.flush_if_full<E>(edit self, write: fn([u8]) fails E) fails E {
  claim @written == old @written and @fields == old @fields

  if @is_whole or @pending.size < piece_size { return }
  write(@pending)
  @pending.clear()
}

// Returns what hasn't been flushed.
pub fn Writer.finish(take self) -> List<u8> {
  claim if @is_whole { result == @written }

  take @pending
}

// Turns an image's bytes back into fields, by way of `buffer`. If it has the whole image, it fills
// the buffer from that. Otherwise each method calls `next` for as many pieces as it needs.
pub type Reader {
  // The whole image, if there is one, and how much of it has gone into the buffer.
  image: [u8]?,
  image_at: Size = 0,

  // The bytes from `at` on are still unread.
  buffer: List<u8> = [],
  at: Size = 0,
  checksum: u64 = 0,

  // All that has been read, without its checksums.
  pub readonly fields: ProofOnly<List<u8>> = proof_only([]),
} where at <= buffer.size
  claim @checksum == crc.crc64_of(0, @fields)
  claim if @image is some(image) { @image_at <= image.size }
  claim every method { @is_whole() == (old self).is_whole() }

pub fn Reader.whole(image: [u8]) -> Reader {
  claim result.fields == [] and result.is_whole() and result.unread() == image

  Reader { image }
}

pub fn Reader.in_pieces() -> Reader {
  claim result.fields == []

  Reader { image: none }
}

// Says whether there are `count` more bytes before the input ends.
pub fn Reader.has<E>(edit self, count: Size, next: fn() -> List<u8>? fails E) -> Bool fails E {
  claim @fields == old @fields and if succeeds and result { count <= @buffer.size - @at }
  claim if @is_whole() {
    succeeds and @unread() == (old self).unread() and result == (count <= @unread().size)
  }

  while @buffer.size - @at < count {
    piece = if @image is some(image) { streams.next_from(image, edit @image_at) } else { next() }
    bytes = piece else return false
    @buffer.remove_range(0, replace(edit @at, 0))
    @buffer.extend(bytes)
  }

  true
}

// Moves past `count` bytes, which `last` then lends.
pub fn Reader.advance<E>(edit self, count: Size, next: fn() -> List<u8>? fails E)
    fails E | ImageProblem {
  claim if succeeds { count <= @at }
  claim if @is_whole() and count <= (old self).unread().size {
    succeeds and @has_read(old self, @last(count))
  }

  if not @has(count, next) { fail ImageProblem.damaged }
  @checksum = crc.crc64(@checksum, @buffer[@at..@at + count])
  @fields = proof_only(@fields + @buffer[@at..@at + count])
  @at += count
}

pub fn Reader.last(self, count: Size) -> [u8] { @buffer[@at - count..@at] }

pub fn Reader.byte<E>(edit self, next: fn() -> List<u8>? fails E) -> u8 fails E | ImageProblem {
  claim every byte: u8 {
    if (old self).is_at([byte]) { succeeds and result == byte and @has_read(old self, [byte]) }
  }

  @advance(1, next)
  @last(1)[0]
}

pub fn Reader.number<E>(edit self, next: fn() -> List<u8>? fails E) -> Size fails E | ImageProblem {
  claim every number: Size {
    if (old self).is_at(number_bytes(number)) {
      succeeds and result == number and @has_read(old self, number_bytes(number))
    }
  }

  @advance(8, next)
  Size.of(@last(8).load_le64(0)) else fail ImageProblem.damaged
}

pub fn Reader.check_checksum<E>(edit self, next: fn() -> List<u8>? fails E) fails E | ImageProblem {
  claim if (old self).is_at_part([]) { succeeds and @has_read_part(old self, []) }

  if not @has(8, next) or @buffer.load_le64(@at) != @checksum { fail ImageProblem.damaged }
  @at += 8
}

// The claims above are written in these terms.

pub spec fn number_bytes(number: Int) -> [u8] {
  opaque

  claim result.size == 8 and if 0 <= number < 1 << 64 { result.load_le64(0) == number }

  u64.wrap(number).le_bytes()
}

pub spec fn checksum_bytes(fields: [u8]) -> [u8] { number_bytes(crc.crc64_of(0, fields)) }

pub spec fn Writer.has_put(self, was: Writer, bytes: [u8]) -> Bool {
  @written == was.written + bytes and @fields == was.fields + bytes
}

// One part of an image with its checksum, given the fields of the parts before it.
pub spec fn sealed(earlier: [u8], fields: [u8]) -> [u8] {
  opaque

  fields + checksum_bytes(earlier + fields)
}

pub spec fn Writer.has_put_part(self, was: Writer, fields: [u8]) -> Bool {
  @written == was.written + sealed(was.fields, fields) and @fields == was.fields + fields
}

pub spec fn Reader.is_whole(self) -> Bool { @image is not none }

// The rest of a whole image.
pub spec fn Reader.unread(self) -> [u8] {
  opaque

  image = @image else return []
  @buffer[@at..] + image[@image_at..]
}

pub spec fn Reader.is_at(self, bytes: [u8]) -> Bool {
  @is_whole() and bytes.is_prefix_of(@unread())
}

pub spec fn Reader.has_read(self, was: Reader, bytes: [u8]) -> Bool {
  @is_whole() and was.unread() == bytes + @unread() and @fields == was.fields + bytes
}

// Whether these fields come next, and then the right checksum.
pub spec fn Reader.is_at_part(self, fields: [u8]) -> Bool { @is_at(sealed(@fields, fields)) }

pub spec fn Reader.has_read_part(self, was: Reader, fields: [u8]) -> Bool {
  @is_whole()
    and was.unread() == sealed(was.fields, fields) + @unread()
    and @fields == was.fields + fields
}
