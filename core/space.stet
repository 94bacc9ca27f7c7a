// Decides where each file's bytes lie, and moves them as the file grows and shrinks.

part proofs/space

import ../tails { BlockCount, BlockSize, Place }
import ./disk { Block, Disk }
import ./packer { Packer, PieceId, nothing, room_goes_by_tails }

// The part of a file's record that says where its bytes are. They fill its own blocks in order, and
// the rest are in its packed tail. If it has neither, they're in the record's room.
pub type Body {
  // Where the record's room starts in `Space.rooms`.
  room: Size,

  pub readonly size: Size = 0,
  pub readonly blocks: List<Block> = [],
  pub readonly tail: PieceId? = none,

  // Whether the packed tail has been cut shorter since it was given its place.
  pub readonly is_tail_cut: Bool = false,

  // The longest that `blocks` has been since it last gave back its spare memory.
  most_blocks: Size = 0,
}

pub fn Body.is_inline(self) -> Bool { @blocks.is_empty() and @tail is none }

// A list keeps its memory as it shrinks. Waiting until three quarters are gone means that a file
// whose size goes up and down doesn't have its list copied each time.
fn Body.trim_blocks(edit self) {
  if @blocks.size >= @most_blocks / 4 { return }
  @blocks.shrink_to_fit()
  @most_blocks = @blocks.size
}

// Where a file's partial last block goes when it's placed afresh, because the file is growing or
// its tail was cut. A block of its own lets later appends go straight in, and a shared block saves
// space and a later copy if there won't be any.
pub type Ending = own_block | shared_block

pub type Space {
  pub readonly disk: Disk,
  pub readonly packer: Packer,

  // The part of each record that holds contents. Its size is only known at run time, so the rooms
  // lie end to end here, which saves an allocation for each file.
  pub readonly record_capacity: Size,
  rooms: List<u8> = [],
} where record_capacity < disk.block_size

pub fn Space.new(block_size: BlockSize, record_capacity: Size, max_blocks: BlockCount) -> Space {
  require record_capacity < block_size
  claim never panics
  claim result.is_valid() and result.disk.used_blocks() == 0 and result.packer.shared_blocks == 0
  claim result.disk.block_size == block_size and result.disk.max_blocks == max_blocks
  claim result.record_capacity == record_capacity and result.room_bytes() == 0
  claim every block: Block { not result.disk.is_used(block) }
  claim every id: PieceId { not result.packer.is_tail(id) }

  Space { disk: Disk.new(block_size, max_blocks), packer: Packer.new(block_size), record_capacity }
}

pub fn Space.set_max_blocks(edit self, max_blocks: BlockCount) {
  proved require @disk.used_blocks() <= max_blocks

  @disk.set_max_blocks(max_blocks)
}

pub fn Space.new_body(edit self) -> Body {
  claim never panics
  claim identical(@disk, old @disk)
    and identical(@packer, old @packer)
    and @has_same_layout(old self)
  claim @holds(result) and result.size == 0 and result.is_inline()
  claim @room_bytes() == (old self).room_bytes() + @record_capacity
  claim every other: Body {
    if (old self).holds(other) {
      @holds(other) and @are_apart(other, result) and @are_apart(result, other)
    }
  }

  claim every other: Body {
    if (old self).holds(other) { @contents(other) == (old self).contents(other) }
  }

  room = @rooms.size
  @rooms.grow_by(@record_capacity, 0)
  Body { room }
}

// Borrows the file's bytes from `offset` on, as far as they lie together.
pub fn Space.run_at(self, body: Body, offset: Size) -> [u8] {
  from self
  require offset < body.size
  proved require @is_valid() and @holds(body)
  claim never panics
  claim 0 < result.size <= body.size - offset
  claim result == @contents(body)[offset..offset + result.size]

  if body.is_inline() { return @rooms[body.room + offset..body.room + body.size] }

  @disk.read(@place_of(body, offset), min(body.size - offset, @left_in_block(offset)))
}

// Says whether there's room for a new file of this size.
pub fn Space.can_add(self, size: Size) -> Bool {
  proved require @is_valid()
  claim never panics
  claim result == @has_room_for(none, size)

  size <= @record_capacity or @choose_ending(none, size, :shared_block) is not none
}

// Returns false, and changes nothing, if there's no room. If the tail needs a new place, it goes
// where `wanted` says whenever it can.
pub fn Space.append(edit self, edit body: Body, bytes: [u8], wanted: Ending) -> Bool {
  proved require @is_valid() and @holds(body)
  claim never panics except [Packer.new_piece]
  claim @is_valid() and @holds(body) and @spares_others(old self, body, old body)
  claim result
    == (bytes.is_empty() or (old self).has_room_for(old body, old body.size + bytes.size))
  claim if result { body.size == old body.size + bytes.size }
  claim result or (identical(self, old self) and identical(body, old body))
  claim if result { @contents(body) == (old self).contents(old body) + bytes }
  claim if bytes.is_empty() { identical(self, old self) and identical(body, old body) }
  claim if result and not bytes.is_empty() { @has_best_fit(body) and not body.is_tail_cut }
  claim if result and not bytes.is_empty() and body.tail is not none and wanted is :own_block {
    not (old self).has_blocks_for(old body, body.size)
  }

  proof size_is_bounded(self, body, body.size)
  if bytes.is_empty() { return true }

  // A packed tail that grows needs a new place, and the record has room even in a full store.
  size = body.size + bytes.size
  if body.blocks.is_empty() and size <= @record_capacity {
    if body.tail is not none { @move_into_record(edit body) }
    @rooms[body.room + body.size..body.room + size].copy_from(bytes)
    body.size = size
    return true
  }

  if size > body.blocks.size * @disk.block_size {
    ending = @choose_ending(body, size, wanted) else return false
    @place_afresh(edit body, size, ending)
  }

  @write_at_end(edit body, bytes)
  true
}

// Cuts the file to `size`, and gives back the space that it no longer needs. No bytes move.
pub fn Space.truncate(edit self, edit body: Body, size: Size) {
  require size <= body.size
  proved require @is_valid() and @holds(body)
  claim never panics except [Packer.new_piece]
  claim @is_valid() and @holds(body) and @spares_others(old self, body, old body)
  claim body.size == size and (size > 0 or body.is_inline())
  claim @contents(body) == (old self).contents(old body)[..size]
  claim @has_same_bytes(old self)
  claim if body.tail is some(tail) {
    old body.tail == tail and @packer.starts_as_in(old @packer, tail)
  }

  claim if size == old body.size { body.tail == old body.tail }
  claim body.is_tail_cut
    == (body.tail is not none and (old body.is_tail_cut or size < old body.size))
  claim @disk.used_blocks() <= (old @disk).used_blocks()

  if body.tail is some(tail) {
    tail_size = size - body.blocks.size * @disk.block_size
    if tail_size <= 0 {
      @release_tail(edit body)
    } else if size < body.size {
      @packer.shrink(tail, tail_size)
      body.is_tail_cut = true
    }
  }

  @release_blocks(edit body, size.ceil_div(@disk.block_size))
  body.size = size
}

// Puts the file in its smallest form, and places a tail that was cut afresh. This never needs a
// free block.
pub fn Space.settle(edit self, edit body: Body) {
  proved require @is_valid() and @holds(body)
  claim never panics except [Packer.new_piece]
  claim @is_valid() and @holds(body) and @spares_others(old self, body, old body)
  claim body.blocks.size == body.size / @disk.block_size
  claim body.size == old body.size
  claim if body.size <= @record_capacity { body.is_inline() }
  claim @disk.used_blocks() <= (old @disk).used_blocks() and not body.is_tail_cut
  claim if old body.tail is none or old body.is_tail_cut { @has_best_fit(body) }
  claim if old body.tail is not none and body.tail is not none and not old body.is_tail_cut {
    identical(self, old self) and identical(body, old body)
  }

  claim @contents(body) == (old self).contents(old body)

  if body.is_inline() { return }
  if body.size <= @record_capacity {
    @move_into_record(edit body)
  } else if body.size < body.blocks.size * @disk.block_size {
    @pack_last_block(edit body)
  } else if body.is_tail_cut {
    // Its old space is freed first, so there's room even in a full store.
    proof packer.tail_leaves_room_for_itself(@packer, body.tail else nothing)
    @place_afresh(edit body, body.size, :shared_block)
  }
}

// Decides where a file that grows to `size` will end, or returns none if there's no room. A new
// file has no body yet.
fn Space.choose_ending(self, body: read Body?, size: Size, wanted: Ending) -> Ending? {
  proved require @is_valid() and if body?.tail is some(tail) { @packer.is_tail(tail) }
  proved require size > @record_capacity
  claim never panics
  claim (result is not none) == @has_room_for(body, size)
  claim if result is some(ending) { @can_end(body, size, ending) }
  claim if @has_blocks_for(body, size) { result == wanted }

  tail_size = size % @disk.block_size
  own_blocks = body?.blocks.size else 0
  frees_block = body?.tail is some(tail) and @packer.is_alone(tail)
  spare = @disk.free_blocks() + Int(frees_block) + own_blocks - size / @disk.block_size

  if spare < 0 { return none }
  if tail_size == 0 or spare > 0 { return wanted }
  if @packer.has_gap(tail_size, without: body?.tail) { :shared_block } else { none }
}

// Gives the file space for `size` bytes, which may be just what it has now, and moves into it
// whatever was in its record or its packed tail. Its own blocks stay. There has to be enough.
fn Space.place_afresh(edit self, edit body: Body, size: Size, ending: Ending) {
  proved require @is_valid() and @holds(body)
  proved require size >= body.size and size > body.blocks.size * @disk.block_size
  proved require @can_end(body, size, ending)
  claim never panics except [Packer.new_piece]
  claim @is_valid() and @owns(body) and @spares_others(old self, body, old body)
  claim @is_shaped_for(body, size) and not body.is_inline() and body.size == old body.size
  claim @contents(body) == (old self).contents(old body)
  claim if ending is :own_block { body.tail is none }
  claim @has_best_fit(body) and not body.is_tail_cut
  claim @disk.used_blocks() == (old self).used_blocks_after(old body, size, ending)

  proof offsets_are_in_order(body.size, @disk.block_size)
  was_inline = body.is_inline()
  tail_start = body.blocks.size * @disk.block_size
  source = body.tail.map(tail => @packer.place_of(tail))

  // Releasing a tail leaves its bytes, and nothing is written until they've been moved.
  @reshape(edit body, size, ending)
  if was_inline {
    @disk.write(@place_of(body, 0), @rooms[body.room..body.room + body.size])
  } else if source is some(place) {
    @disk.move(place, @place_of(body, tail_start), body.size - tail_start)
  }

  prove every at in 0..body.size { @byte(body, at) == (old self).byte(old body, at) }
}

// Trades the file's packed tail, if it has one, for the space that `size` bytes need.
fn Space.reshape(edit self, edit body: Body, size: Size, ending: Ending) {
  proved require @is_valid() and @owns(body) and size > body.blocks.size * @disk.block_size
  proved require @can_end(body, size, ending)
  claim never panics except [Packer.new_piece]
  claim @is_valid() and @owns(body) and @spares_others(old self, body, old body)
  claim @is_shaped_for(body, size) and not body.is_inline() and body.size == old body.size
  claim (old body.blocks).is_prefix_of(body.blocks)
  claim if ending is :own_block { body.tail is none }
  claim @has_best_fit(body) and not body.is_tail_cut
  claim @disk.used_blocks() == (old self).used_blocks_after(old body, size, ending)
  claim @disk.keeps_bytes_of(old @disk)

  @release_tail(edit body)
  tail_size = size % @disk.block_size
  proof room_goes_by_tails(@packer, old @packer, (old body.tail) else nothing, tail_size)
  @add_blocks(edit body, size / @disk.block_size + Int(tail_size > 0 and ending is :own_block))
  if tail_size > 0 and ending is :shared_block { @place_tail(edit body, tail_size) }
}

// Gives the file more blocks of its own, until it has `count`.
fn Space.add_blocks(edit self, edit body: Body, count: Int) {
  proved require @is_valid() and @owns(body) and body.blocks.size <= count
  proved require count - body.blocks.size <= @disk.free_blocks()
  claim never panics
  claim @is_valid() and @owns(body) and @spares_others(old self, body, old body)
  claim body.blocks.size == count and (old body.blocks).is_prefix_of(body.blocks)
  claim @disk.keeps_bytes_of(old @disk)

  while body.blocks.size < count { body.blocks.push(@disk.allocate()) }
  body.most_blocks = max(body.most_blocks, count)
}

// Frees all but the first `count` of the file's own blocks.
fn Space.release_blocks(edit self, edit body: Body, count: Size) {
  proved require @is_valid() and @owns(body)
  claim never panics
  claim @is_valid() and @owns(body) and @spares_others(old self, body, old body)
  claim body.blocks.size == min(count, old body.blocks.size)
    and body.blocks.is_prefix_of(old body.blocks)
  claim @disk.keeps_bytes_of(old @disk)

  while body.blocks.size > count and body.blocks.pop() is some(block) {
    invariant @is_valid() and @owns(body) and @spares_others(old self, body, old body)

    @disk.release(block)
  }

  body.trim_blocks()
}

// Moves the bytes of a partly filled last block to a gap. If none fits, that block becomes shared.
fn Space.pack_last_block(edit self, edit body: Body) {
  proved require @is_valid() and @holds(body) and body.size < body.blocks.size * @disk.block_size
  claim never panics except [Packer.new_piece]
  claim @is_valid() and @holds(body) and @spares_others(old self, body, old body)
  claim body.size == old body.size and body.tail is not none
  claim @has_best_fit(body)
  claim @contents(body) == (old self).contents(old body)

  tail_size = body.size % @disk.block_size
  block = body.blocks.pop() else panic("the file has a last block")
  if @packer.add_to_best_gap(tail_size) is some(tail) {
    @disk.move(Place { block, offset: 0 }, @packer.place_of(tail), tail_size)
    @disk.release(block)
    body.tail = tail
  } else {
    body.tail = @packer.add_to_new_block(block, tail_size)
  }

  prove every at in 0..body.size { @byte(body, at) == (old self).byte(old body, at) }
}

fn Space.place_tail(edit self, edit body: Body, size: Size) {
  proved require @is_valid() and @owns(body) and body.tail is none
  proved require 0 < size < @disk.block_size
    and (@disk.free_blocks() > 0 or @packer.has_room(size, nothing))
  claim never panics except [Packer.new_piece]
  claim @is_valid() and @owns(body) and @spares_others(old self, body, old body)
  claim body.tail is some(tail) and @packer.size_of(tail) == size
  claim @packer.shared_blocks
    == old @packer.shared_blocks + Int(not (old @packer).has_room(size, nothing))
  claim @has_best_fit(body)
  claim @disk.keeps_bytes_of(old @disk)

  body.tail = @packer.add_to_best_gap(size) else {
    @packer.add_to_new_block(@disk.allocate(), size)
  }
}

fn Space.release_tail(edit self, edit body: Body) {
  proved require @is_valid() and @owns(body)
  claim never panics
  claim @is_valid() and @owns(body) and @spares_others(old self, body, old body)
  claim body.tail is none
  claim @packer.shared_blocks
    == old @packer.shared_blocks - Int((old self).frees_block(old body.tail))
  claim @disk.keeps_bytes_of(old @disk)

  tail = body.tail.take() else return
  body.is_tail_cut = false
  if @packer.remove(tail) is some(block) { @disk.release(block) }
}

// Copies a small file into its record's room, and frees the tail or the block that it was in.
fn Space.move_into_record(edit self, edit body: Body) {
  proved require @is_valid()
    and @holds(body)
    and not body.is_inline()
    and body.size <= @record_capacity
  claim never panics
  claim @is_valid() and @holds(body) and @spares_others(old self, body, old body)
  claim body.size == old body.size and body.is_inline()
  claim @contents(body) == (old self).contents(old body)

  @rooms[body.room..body.room + body.size].copy_from(@disk.read(@place_of(body, 0), body.size))
  @release_tail(edit body)
  @release_blocks(edit body, 0)
}

// The file must already have the space for these bytes.
fn Space.write_at_end(edit self, edit body: Body, bytes: [u8]) {
  proved require @is_valid() and @owns(body) and not body.is_inline()
  proved require @is_shaped_for(body, body.size + bytes.size)
  claim never panics
  claim @is_valid() and @holds(body) and @spares_others(old self, body, old body)
  claim body.size == old body.size + bytes.size
  claim @contents(body) == (old self).contents(old body) + bytes

  proof size_is_bounded(self, body, body.size + bytes.size)
  var rest = bytes
  while not rest.is_empty() {
    spec done = body.size - old body.size

    invariant 0 <= done <= bytes.size and rest == bytes[done..]

    // The file has the bytes that are done, after what it had.
    invariant @contents(body) == (old self).contents(old body) + bytes[..done]
    decreases rest.size

    count = min(rest.size, @left_in_block(body.size))
    @write_in_block(edit body, rest[..count])
    rest = rest[count..]
  }
}

// Adds bytes that all go in one block.
fn Space.write_in_block(edit self, edit body: Body, bytes: [u8]) {
  proved require @is_valid() and @owns(body) and not body.is_inline()
  proved require 0 < bytes.size <= @left_in_block(body.size)
  proved require body.size + bytes.size <= min(@capacity_of(body), 1 << 56)
  claim never panics
  claim @disk.has_same_blocks(old @disk) and @has_same_layout(old self)
  claim @spares_other_bytes(old self, old body)
  claim body.size == old body.size + bytes.size
  claim @contents(body) == (old self).contents(old body) + bytes

  @disk.write(@place_of(body, body.size), bytes)
  body.size += bytes.size
}

// Returns where on the disk the file's byte at `offset` belongs.
fn Space.place_of(self, body: Body, offset: Size) -> Place {
  start = match body.blocks.get(offset / @disk.block_size) {
    some(block) => Place { block, offset: 0 }
    none => @packer.place_of(body.tail else panic("what's past the blocks is in the tail"))
  }

  Place { block: start.block, offset: start.offset + offset % @disk.block_size }
}

fn Space.left_in_block(self, offset: Size) -> Int { @disk.block_size - offset % @disk.block_size }

// The claims above are written in these terms.

pub spec fn Body.is_empty(self) -> Bool { @size == 0 and @blocks.size == 0 and @tail is none }

pub spec fn Space.is_valid(self) -> Bool {
  @packer.is_valid() and @packer.block_size == @disk.block_size and every block: Block {
    if @packer.is_shared(block) { @disk.is_used(block) }
  }
}

// Whether a block is in use, and isn't shared.
pub spec fn Space.is_own(self, block: Block) -> Bool {
  @disk.is_used(block) and not @packer.is_shared(block)
}

pub spec fn Space.own_blocks(self) -> Int { @disk.used_blocks() - @packer.shared_blocks }

pub spec fn Space.room_bytes(self) -> Int { @rooms.size }

// Whether all that a body names has been handed out, and it names no block twice.
pub spec fn Space.owns(self, body: Body) -> Bool {
  body.room + @record_capacity <= @rooms.size
    and (every block in body.blocks { @is_own(block) })
    and (every i in 0..body.blocks.size {
      every j in 0..i { body.blocks[i] != body.blocks[j] }
    })
    and if body.tail is some(tail) { @packer.is_tail(tail) } else { not body.is_tail_cut }
}

// Whether a body names the space that `size` bytes need, and no more.
pub spec fn Space.is_shaped_for(self, body: Body, size: Int) -> Bool {
  full_blocks = size / @disk.block_size
  tail_size = size % @disk.block_size
  if body.tail is some(tail) {
    return body.blocks.size == full_blocks and @packer.size_of(tail) == tail_size
  }

  if body.blocks.size == 0 { return size <= @record_capacity }
  body.blocks.size == full_blocks + Int(tail_size > 0)
}

// How many bytes a body's blocks and tail have room for.
spec fn Space.capacity_of(self, body: Body) -> Int {
  body.blocks.size * @disk.block_size
    + if body.tail is some(tail) { @packer.size_of(tail) } else { 0 }
}

pub spec fn Space.holds(self, body: Body) -> Bool {
  @owns(body) and @is_shaped_for(body, body.size)
}

// What a file holds, going by its body and by the bytes that are really stored.
pub spec fn Space.contents(self, body: Body) -> [u8] {
  opaque

  claim result.size == body.size
  claim every at in 0..body.size { result[at] == @byte(body, at) }

  range_list(0, body.size).map(at => @byte(body, at))
}

pub spec fn Space.byte(self, body: Body, at: Int) -> u8 {
  if body.blocks.size == 0 and body.tail is none { return @rooms.get(body.room + at) else 0 }

  offset = at % @disk.block_size
  if body.blocks.get(at / @disk.block_size) is some(block) { return @disk.byte(block, offset) }
  tail = body.tail else nothing
  @disk.byte(@packer.block_of(tail), @packer.offset_of(tail) + offset)
}

// Whether two bodies have no room, block or tail in common.
pub spec fn Space.are_apart(self, a: Body, b: Body) -> Bool {
  (a.room + @record_capacity <= b.room or b.room + @record_capacity <= a.room)
    and (a.tail is none or a.tail != b.tail)
    and every block in a.blocks { not b.blocks.has(block) }
}

// How many blocks would still be in use if a file gave up the blocks and the tail that it has now.
// Here and in the next four terms, a `body` of none stands for a new file.
spec fn Space.held_by_others(self, body: read Body?) -> Int {
  @disk.used_blocks() - (body?.blocks.size else 0) - Int(@frees_block(body?.tail))
}

// Whether a file could have `size` bytes, without disturbing the others.
pub spec fn Space.has_room_for(self, body: read Body?, size: Int) -> Bool {
  tail_size = size % @disk.block_size
  needs_block = tail_size > 0 and not @packer.has_room(tail_size, body?.tail else nothing)
  size <= @record_capacity
    or @held_by_others(body) + size / @disk.block_size + Int(needs_block) <= @disk.max_blocks
}

// Whether it could have them all in blocks of its own.
pub spec fn Space.has_blocks_for(self, body: read Body?, size: Int) -> Bool {
  @held_by_others(body) + size.ceil_div(@disk.block_size) <= @disk.max_blocks
}

// How many blocks would be in use if a file had `size` bytes, and ended in this way.
spec fn Space.used_blocks_after(self, body: read Body?, size: Int, ending: Ending) -> Int {
  tail_size = size % @disk.block_size
  takes_gap = ending is :shared_block and @packer.has_room(tail_size, body?.tail else nothing)
  @held_by_others(body) + size / @disk.block_size + Int(tail_size > 0 and not takes_gap)
}

// Whether there are enough free blocks for that.
spec fn Space.can_end(self, body: read Body?, size: Int, ending: Ending) -> Bool {
  @used_blocks_after(body, size, ending) <= @disk.max_blocks
}

spec fn Space.has_best_fit(self, body: Body) -> Bool {
  if body.tail is some(tail) { @packer.is_best_fit(tail) }
}

spec fn Space.frees_block(self, tail: PieceId?) -> Bool {
  tail is some(id) and not @packer.has_neighbor(id)
}

pub spec fn Space.has_same_layout(self, was: Space) -> Bool {
  @disk.block_size == was.disk.block_size
    and @disk.max_blocks == was.disk.max_blocks
    and @record_capacity == was.record_capacity
}

// Whether the blocks and tails that aren't this file's are the same as they were. So all that it
// took was free, and all that it gave up has been freed.
pub spec fn Space.spares_others(self, was: Space, body: Body, earlier: Body) -> Bool {
  @has_same_layout(was)
    and @rooms.size == was.rooms.size
    and body.room == earlier.room
    and @spares_other_bytes(was, earlier)
    and @own_blocks() - body.blocks.size == was.own_blocks() - earlier.blocks.size
    and (every block: Block {
      @is_other_block(body, block) == was.is_other_block(earlier, block)
    })
    and (every id: PieceId { @is_other_tail(body, id) == was.is_other_tail(earlier, id) })
    and every id: PieceId {
      if was.is_other_tail(earlier, id) {
        @packer.starts_as_in(was.packer, id) and @packer.size_of(id) == was.packer.size_of(id)
      }
    }
}

// Whether every block, tail and room that wasn't this file's still holds the same bytes.
pub spec fn Space.spares_other_bytes(self, was: Space, body: Body) -> Bool {
  (every block: Block {
    if was.is_other_block(body, block) { @disk.agrees_on(was.disk, block, 0, was.disk.block_size) }
  })
    and (every id: PieceId {
      if was.is_other_tail(body, id) {
        @disk.agrees_on(
          was.disk,
          was.packer.block_of(id),
          was.packer.offset_of(id),
          was.packer.size_of(id),
        )
      }
    })
    and every at in 0..was.rooms.size {
      body.room <= at < body.room + was.record_capacity or @rooms.get(at) == was.rooms.get(at)
    }
}

pub spec fn Space.is_other_block(self, body: Body, block: Block) -> Bool {
  @is_own(block) and not body.blocks.has(block)
}

pub spec fn Space.is_other_tail(self, body: Body, id: PieceId) -> Bool {
  @packer.is_tail(id) and body.tail != id
}

// Whether both have the same blocks and records' rooms in memory, with the same bytes in them.
pub spec fn Space.has_same_bytes(self, other: Space) -> Bool {
  @disk.bytes == other.disk.bytes and @rooms == other.rooms
}
