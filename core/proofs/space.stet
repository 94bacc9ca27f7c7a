// Lemmas about where a file's bytes lie. None of this is compiled.

part of space

// A file has no block twice, so its size is far from overflowing.
proof fn size_is_bounded(space: Space, body: Body, size: Int) {
  require size >= 0, space.owns(body), space.is_shaped_for(body, size)
  claim size < 1 << 49

  pigeonhole_in_range(body.blocks, block => Int(block), 0, disk.block_limit)
}

// An earlier byte is in an earlier block, or earlier in the same one.
proof fn offsets_are_in_order(end: Int, block_size: Int) {
  require end >= 0, block_size > 0
  claim every at in 0..end {
    0 <= at / block_size < end / block_size
      or (at / block_size == end / block_size and at % block_size < end % block_size)
  }
}

// A change to one file leaves any other as it was, and still apart from it.
pub proof fn other_file_is_spared(
  space: Space,
  was: Space,
  body: Body,
  earlier: Body,
  other: Body,
) {
  require was.is_valid(), was.holds(other), was.are_apart(other, earlier)
  require space.spares_others(was, body, earlier)
  claim space.holds(other) and space.are_apart(other, body) and space.are_apart(body, other)
  claim space.contents(other) == was.contents(other)
}

// Blocks that a file has already taken still count as room for it.
pub proof fn own_blocks_are_still_room(space: Space, was: Space, body: Body, earlier: Body) {
  require space.is_valid(), was.is_valid(), space.spares_others(was, body, earlier)
  require earlier.is_empty(), body.tail is none
  claim space.disk.used_blocks() == was.disk.used_blocks() + body.blocks.size
  claim every size: Int {
    space.packer.has_room(size, nothing) == was.packer.has_room(size, nothing)
  } by {
    room_goes_by_tails(space.packer, was.packer, nothing, size)
  }

  packer.shared_blocks_go_by_tails(space.packer, was.packer, nothing)
}
