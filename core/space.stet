// Decides where each file's bytes lie, and moves them as the file grows and shrinks.

part proofs/space

import ../tails { BlockCount, BlockSize, Place }
import ./disk { Block, Disk }
import ./packer { Packer, PieceId, nothing, room_goes_by_tails }

// Says where one file's bytes are. They fill its own blocks in order, and the rest are in its
// packed tail. If it has neither, they're in the record's room.
pub type Record {
  // Where this record's room starts in `Space.rooms`.
  room: Size,

  pub readonly size: Size = 0,
  pub readonly blocks: List<Block> = [],
  pub readonly tail: PieceId? = none,

  // Whether the packed tail has been cut shorter since it was given its place.
  pub readonly is_tail_cut: Bool = false,

  // The longest that `blocks` has been since it last gave back its spare memory.
  most_blocks: Size = 0,
}

pub fn Record.is_inline(self) -> Bool { @blocks.is_empty() and @tail is none }

// A list keeps its memory as it shrinks. Waiting until three quarters are gone means that a file
// whose size goes up and down doesn't have its list copied each time.
fn Record.trim_blocks(edit self) {
  if @blocks.size >= @most_blocks / 4 { return }
  @blocks.shrink_to_fit()
  @most_blocks = @blocks.size
}

// Where a growing file's partial last block goes. A block of its own lets later appends go straight
// in, and a shared block saves a copy if there won't be any.
pub type Ending = own_block | shared_block

pub type Space {
  pub readonly disk: Disk,
  pub readonly packer: Packer,

  // The part of each record that holds contents. Its size is only known at run time, so the rooms
  // lie end to end here, which saves an allocation for each file.
  pub readonly record_capacity: Size,
  rooms: List<u8> = [],
} where record_capacity < disk.block_size

pub fn Space.new(block_size: BlockSize, record_capacity: Size, max_blocks: BlockCount) -> Space {
  require record_capacity < block_size
  claim never panics
  claim result.is_valid() and result.disk.used_blocks() == 0 and result.packer.shared_blocks == 0
  claim result.disk.block_size == block_size and result.disk.max_blocks == max_blocks
  claim result.record_capacity == record_capacity and result.room_bytes() == 0
  claim every block: Block { not result.disk.is_used(block) }
  claim every id: PieceId { not result.packer.is_tail(id) }

  Space { disk: Disk.new(block_size, max_blocks), packer: Packer.new(block_size), record_capacity }
}

pub fn Space.set_max_blocks(edit self, max_blocks: BlockCount) {
  proved require @disk.used_blocks() <= max_blocks

  @disk.set_max_blocks(max_blocks)
}

pub fn Space.new_record(edit self) -> Record {
  claim never panics
  claim identical(@disk, old @disk)
    and identical(@packer, old @packer)
    and @has_same_layout(old self)
  claim @holds(result) and result.size == 0 and result.is_inline()
  claim @room_bytes() == (old self).room_bytes() + @record_capacity
  claim every other: Record {
    if (old self).holds(other) {
      @holds(other) and @are_apart(other, result) and @are_apart(result, other)
    }
  }

  claim every other: Record {
    if (old self).holds(other) { @contents(other) == (old self).contents(other) }
  }

  room = @rooms.size
  @rooms.grow_by(@record_capacity, 0)
  Record { room }
}

// Borrows the file's bytes from `offset` on, as far as they lie together.
pub fn Space.run_at(self, record: Record, offset: Size) -> [u8] {
  from self
  require offset < record.size
  proved require @is_valid() and @holds(record)
  claim never panics
  claim 0 < result.size <= record.size - offset
  claim result == @contents(record)[offset..offset + result.size]

  if record.is_inline() {
    return @rooms[record.room + offset..record.room + record.size]
  }

  @disk.read(@place_of(record, offset), min(record.size - offset, @left_in_block(offset)))
}

// Says whether there's room for a new file of this size.
pub fn Space.can_add(self, size: Size) -> Bool {
  proved require @is_valid()
  claim never panics
  claim result == @has_room_for(size, 0, none)

  size <= @record_capacity or @choose_ending(Record { room: 0 }, size, :shared_block) is not none
}

// Returns false, and changes nothing, if there's no room. If the tail needs a new place, it goes
// where `wanted` says whenever it can.
pub fn Space.append(edit self, edit record: Record, bytes: [u8], wanted: Ending) -> Bool {
  proved require @is_valid() and @holds(record)
  claim never panics except [Packer.new_piece]
  claim @is_valid() and @holds(record) and @spares_others(old self, record, old record)
  claim result
    == (bytes.is_empty()
      or (old self).has_room_for(
        old record.size + bytes.size,
        old record.blocks.size,
        old record.tail,
      ))
  claim if result { record.size == old record.size + bytes.size }
  claim result or (identical(self, old self) and identical(record, old record))
  claim if result { @contents(record) == (old self).contents(old record) + bytes }
  claim if bytes.is_empty() { identical(self, old self) and identical(record, old record) }
  claim if result and not bytes.is_empty() { @has_best_fit(record) and not record.is_tail_cut }
  claim if result and not bytes.is_empty() and record.tail is not none and wanted is :own_block {
    not (old self).has_blocks_for(record.size, old record)
  }

  proof size_is_bounded(self, record, record.size)
  if bytes.is_empty() { return true }

  // A packed tail that grows needs a new place, and the record has room even in a full store.
  size = record.size + bytes.size
  if record.blocks.is_empty() and size <= @record_capacity {
    if record.tail is not none { @move_into_record(edit record) }
    @rooms[record.room + record.size..record.room + size].copy_from(bytes)
    record.size = size
    return true
  }

  if size > record.blocks.size * @disk.block_size {
    ending = @choose_ending(record, size, wanted) else return false
    @make_room(edit record, size, ending)
  }

  @write_at_end(edit record, bytes)
  true
}

// Cuts the file to `size`, and gives back the space that it no longer needs. No bytes move.
pub fn Space.truncate(edit self, edit record: Record, size: Size) {
  require size <= record.size
  proved require @is_valid() and @holds(record)
  claim never panics except [Packer.new_piece]
  claim @is_valid() and @holds(record) and @spares_others(old self, record, old record)
  claim record.size == size and (size > 0 or record.is_inline())
  claim @contents(record) == (old self).contents(old record)[..size]
  claim @has_same_bytes(old self)
  claim if record.tail is some(tail) {
    old record.tail == tail and @packer.starts_as_in(old @packer, tail)
  }

  claim if size == old record.size { record.tail == old record.tail }
  claim record.is_tail_cut
    == (record.tail is not none and (old record.is_tail_cut or size < old record.size))
  claim @disk.used_blocks() <= (old @disk).used_blocks()

  if record.tail is some(tail) {
    tail_size = size - record.blocks.size * @disk.block_size
    record.is_tail_cut = record.is_tail_cut or size < record.size
    if tail_size > 0 { @packer.shrink(tail, tail_size) } else { @release_tail(edit record) }
  }

  @release_blocks(edit record, size.ceil_div(@disk.block_size))
  record.size = size
}

// Puts the file in its smallest form, and places a tail that was cut afresh. This never needs a
// free block.
pub fn Space.settle(edit self, edit record: Record) {
  proved require @is_valid() and @holds(record)
  claim never panics except [Packer.new_piece]
  claim @is_valid() and @holds(record) and @spares_others(old self, record, old record)
  claim record.blocks.size == record.size / @disk.block_size
  claim record.size == old record.size
  claim if record.size <= @record_capacity { record.is_inline() }
  claim @disk.used_blocks() <= (old @disk).used_blocks() and not record.is_tail_cut
  claim if old record.tail is none or old record.is_tail_cut { @has_best_fit(record) }
  claim if old record.tail is not none and record.tail is not none and not old record.is_tail_cut {
    identical(self, old self) and identical(record, old record)
  }

  claim @contents(record) == (old self).contents(old record)

  if record.is_inline() { return }
  if record.size <= @record_capacity {
    @move_into_record(edit record)
  } else if record.size < record.blocks.size * @disk.block_size {
    @pack_last_block(edit record)
  } else if record.is_tail_cut {
    // Its old space is freed first, so there's room even in a full store.
    proof packer.tail_leaves_room_for_itself(@packer, record.tail else nothing)
    @make_room(edit record, record.size, :shared_block)
  }
}

// Decides where a file that grows to `size` will end, or returns none if there's no room.
fn Space.choose_ending(self, record: Record, size: Size, wanted: Ending) -> Ending? {
  proved require @is_valid() and if record.tail is some(tail) { @packer.is_tail(tail) }
  proved require size > @record_capacity
  claim never panics
  claim (result is not none) == @has_room_for(size, record.blocks.size, record.tail)
  claim if result is some(ending) { @can_end(record, size, ending) }
  claim if @has_blocks_for(size, record) { result == wanted }

  tail_size = size % @disk.block_size
  frees_block = record.tail is some(tail) and @packer.is_alone(tail)
  spare = @disk.free_blocks() + Int(frees_block) + record.blocks.size - size / @disk.block_size

  if spare < 0 { return none }
  if tail_size == 0 or spare > 0 { return wanted }
  if @packer.has_gap(tail_size, without: record.tail) { :shared_block } else { none }
}

// Gives the file space for `size` bytes, and moves into it whatever was in its record or its packed
// tail. There has to be enough.
fn Space.make_room(edit self, edit record: Record, size: Size, ending: Ending) {
  proved require @is_valid() and @holds(record)
  proved require size >= record.size and size > record.blocks.size * @disk.block_size
  proved require @can_end(record, size, ending)
  claim never panics except [Packer.new_piece]
  claim @is_valid() and @owns(record) and @spares_others(old self, record, old record)
  claim @is_shaped_for(record, size) and not record.is_inline() and record.size == old record.size
  claim @contents(record) == (old self).contents(old record)
  claim if ending is :own_block { record.tail is none }
  claim @has_best_fit(record) and not record.is_tail_cut
  claim @disk.used_blocks() == (old self).used_blocks_after(old record, size, ending)

  proof offsets_are_in_order(record.size, @disk.block_size)
  was_inline = record.is_inline()
  tail_start = record.blocks.size * @disk.block_size
  source = record.tail.map(tail => @packer.place_of(tail))

  // Releasing a tail leaves its bytes, and nothing is written until they've been moved.
  @reshape(edit record, size, ending)
  if was_inline {
    @disk.write(@place_of(record, 0), @rooms[record.room..record.room + record.size])
  } else if source is some(place) {
    @disk.move(place, @place_of(record, tail_start), record.size - tail_start)
  }

  prove every at in 0..record.size { @byte(record, at) == (old self).byte(old record, at) }
}

// Trades the file's packed tail, if it has one, for the space that `size` bytes need.
fn Space.reshape(edit self, edit record: Record, size: Size, ending: Ending) {
  proved require @is_valid() and @owns(record) and size > record.blocks.size * @disk.block_size
  proved require @can_end(record, size, ending)
  claim never panics except [Packer.new_piece]
  claim @is_valid() and @owns(record) and @spares_others(old self, record, old record)
  claim @is_shaped_for(record, size) and not record.is_inline() and record.size == old record.size
  claim (old record.blocks).is_prefix_of(record.blocks)
  claim if ending is :own_block { record.tail is none }
  claim @has_best_fit(record) and not record.is_tail_cut
  claim @disk.used_blocks() == (old self).used_blocks_after(old record, size, ending)
  claim @disk.keeps_bytes_of(old @disk)

  @release_tail(edit record)
  tail_size = size % @disk.block_size
  proof room_goes_by_tails(@packer, old @packer, (old record.tail) else nothing, tail_size)
  @add_blocks(edit record, size / @disk.block_size + Int(tail_size > 0 and ending is :own_block))
  if tail_size > 0 and ending is :shared_block { @place_tail(edit record, tail_size) }
}

// Gives the file more blocks of its own, until it has `count`.
fn Space.add_blocks(edit self, edit record: Record, count: Int) {
  proved require @is_valid() and @owns(record) and record.blocks.size <= count
  proved require count - record.blocks.size <= @disk.free_blocks()
  claim never panics
  claim @is_valid() and @owns(record) and @spares_others(old self, record, old record)
  claim record.blocks.size == count and (old record.blocks).is_prefix_of(record.blocks)
  claim @disk.keeps_bytes_of(old @disk)

  while record.blocks.size < count { record.blocks.push(@disk.allocate()) }
  record.most_blocks = max(record.most_blocks, count)
}

// Frees all but the first `count` of the file's own blocks.
fn Space.release_blocks(edit self, edit record: Record, count: Size) {
  proved require @is_valid() and @owns(record)
  claim never panics
  claim @is_valid() and @owns(record) and @spares_others(old self, record, old record)
  claim record.blocks.size == min(count, old record.blocks.size)
    and record.blocks.is_prefix_of(old record.blocks)
  claim @disk.keeps_bytes_of(old @disk)

  while record.blocks.size > count and record.blocks.pop() is some(block) {
    invariant @is_valid() and @owns(record) and @spares_others(old self, record, old record)

    @disk.release(block)
  }

  record.trim_blocks()
}

// Moves the bytes of a partly filled last block to a gap. If none fits, that block becomes shared.
fn Space.pack_last_block(edit self, edit record: Record) {
  proved require @is_valid()
    and @holds(record)
    and record.size < record.blocks.size * @disk.block_size
  claim never panics except [Packer.new_piece]
  claim @is_valid() and @holds(record) and @spares_others(old self, record, old record)
  claim record.size == old record.size and record.tail is not none
  claim @has_best_fit(record)
  claim @contents(record) == (old self).contents(old record)

  tail_size = record.size % @disk.block_size
  block = record.blocks.pop() else panic("the file has a last block")
  if @packer.add_to_best_gap(tail_size) is some(tail) {
    @disk.move(Place { block, offset: 0 }, @packer.place_of(tail), tail_size)
    @disk.release(block)
    record.tail = tail
  } else {
    record.tail = @packer.add_to_new_block(block, tail_size)
  }

  prove every at in 0..record.size { @byte(record, at) == (old self).byte(old record, at) }
}

fn Space.place_tail(edit self, edit record: Record, size: Size) {
  proved require @is_valid() and @owns(record) and record.tail is none
  proved require 0 < size < @disk.block_size
    and (@disk.free_blocks() > 0 or @packer.has_room(size, nothing))
  claim never panics except [Packer.new_piece]
  claim @is_valid() and @owns(record) and @spares_others(old self, record, old record)
  claim record.tail is some(tail) and @packer.size_of(tail) == size
  claim @packer.shared_blocks
    == old @packer.shared_blocks + Int(not (old @packer).has_room(size, nothing))
  claim @has_best_fit(record)
  claim @disk.keeps_bytes_of(old @disk)

  record.tail = @packer.add_to_best_gap(size) else {
    @packer.add_to_new_block(@disk.allocate(), size)
  }
}

fn Space.release_tail(edit self, edit record: Record) {
  proved require @is_valid() and @owns(record)
  claim never panics
  claim @is_valid() and @owns(record) and @spares_others(old self, record, old record)
  claim record.tail is none
  claim @packer.shared_blocks
    == old @packer.shared_blocks - Int((old self).frees_block(old record.tail))
  claim @disk.keeps_bytes_of(old @disk)

  tail = record.tail.take() else return
  record.is_tail_cut = false
  if @packer.remove(tail) is some(block) { @disk.release(block) }
}

fn Space.move_into_record(edit self, edit record: Record) {
  proved require @is_valid()
    and @holds(record)
    and not record.is_inline()
    and record.size <= @record_capacity
  claim never panics except [Packer.new_piece]
  claim @is_valid() and @holds(record) and @spares_others(old self, record, old record)
  claim record.size == old record.size and record.is_inline()
  claim @contents(record) == (old self).contents(old record)

  size = record.size
  @rooms[record.room..record.room + size].copy_from(@disk.read(@place_of(record, 0), size))
  @truncate(edit record, 0)
  record.size = size
}

// The file must already have the space for these bytes.
fn Space.write_at_end(edit self, edit record: Record, bytes: [u8]) {
  proved require @is_valid() and @owns(record) and not record.is_inline()
  proved require @is_shaped_for(record, record.size + bytes.size)
  claim never panics
  claim @is_valid() and @holds(record) and @spares_others(old self, record, old record)
  claim record.size == old record.size + bytes.size
  claim @contents(record) == (old self).contents(old record) + bytes

  proof size_is_bounded(self, record, record.size + bytes.size)
  var rest = bytes
  while not rest.is_empty() {
    spec done = record.size - old record.size

    invariant 0 <= done <= bytes.size and rest == bytes[done..]

    // The file has the bytes that are done, after what it had.
    invariant @contents(record) == (old self).contents(old record) + bytes[..done]
    decreases rest.size

    count = min(rest.size, @left_in_block(record.size))
    @write_in_block(edit record, rest[..count])
    rest = rest[count..]
  }
}

// Adds bytes that all go in one block.
fn Space.write_in_block(edit self, edit record: Record, bytes: [u8]) {
  proved require @is_valid() and @owns(record) and not record.is_inline()
  proved require 0 < bytes.size <= @left_in_block(record.size)
  proved require record.size + bytes.size <= min(@capacity_of(record), 1 << 56)
  claim never panics
  claim @disk.has_same_blocks(old @disk) and @has_same_layout(old self)
  claim @spares_other_bytes(old self, old record)
  claim record.size == old record.size + bytes.size
  claim @contents(record) == (old self).contents(old record) + bytes

  @disk.write(@place_of(record, record.size), bytes)
  record.size += bytes.size
}

// Returns where on the disk the file's byte at `offset` belongs.
fn Space.place_of(self, record: Record, offset: Size) -> Place {
  start = match record.blocks.get(offset / @disk.block_size) {
    some(block) => Place { block, offset: 0 }
    none => @packer.place_of(record.tail else panic("what's past the blocks is in the tail"))
  }

  Place { block: start.block, offset: start.offset + offset % @disk.block_size }
}

fn Space.left_in_block(self, offset: Size) -> Int { @disk.block_size - offset % @disk.block_size }

// The claims above are written in these terms.

pub spec fn Record.is_empty(self) -> Bool { @size == 0 and @blocks.size == 0 and @tail is none }

pub spec fn Space.is_valid(self) -> Bool {
  @packer.is_valid() and @packer.block_size == @disk.block_size and every block: Block {
    if @packer.is_shared(block) { @disk.is_used(block) }
  }
}

// Whether a block is in use, and isn't shared.
pub spec fn Space.is_own(self, block: Block) -> Bool {
  @disk.is_used(block) and not @packer.is_shared(block)
}

pub spec fn Space.own_blocks(self) -> Int { @disk.used_blocks() - @packer.shared_blocks }

pub spec fn Space.room_bytes(self) -> Int { @rooms.size }

// Whether all that a record names has been handed out, and it names no block twice.
pub spec fn Space.owns(self, record: Record) -> Bool {
  record.room + @record_capacity <= @rooms.size
    and (every block in record.blocks { @is_own(block) })
    and (every i in 0..record.blocks.size {
      every j in 0..i { record.blocks[i] != record.blocks[j] }
    })
    and if record.tail is some(tail) { @packer.is_tail(tail) } else { not record.is_tail_cut }
}

// Whether a record names the space that `size` bytes need, and no more.
pub spec fn Space.is_shaped_for(self, record: Record, size: Int) -> Bool {
  full_blocks = size / @disk.block_size
  tail_size = size % @disk.block_size
  if record.tail is some(tail) {
    return record.blocks.size == full_blocks and @packer.size_of(tail) == tail_size
  }

  if record.blocks.size == 0 { return size <= @record_capacity }
  record.blocks.size == full_blocks + Int(tail_size > 0)
}

pub spec fn Space.holds(self, record: Record) -> Bool {
  @owns(record) and @is_shaped_for(record, record.size)
}

// What a file holds, going by its record and by the bytes that are really stored.
pub spec fn Space.contents(self, record: Record) -> [u8] {
  opaque

  claim result.size == record.size
  claim every at in 0..record.size { result[at] == @byte(record, at) }

  range_list(0, record.size).map(at => @byte(record, at))
}

pub spec fn Space.byte(self, record: Record, at: Int) -> u8 {
  if record.blocks.size == 0 and record.tail is none { return @rooms.get(record.room + at) else 0 }

  offset = at % @disk.block_size
  if record.blocks.get(at / @disk.block_size) is some(block) { return @disk.byte(block, offset) }
  tail = record.tail else nothing
  @disk.byte(@packer.block_of(tail), @packer.offset_of(tail) + offset)
}

// Whether two records have no room, block or tail in common.
pub spec fn Space.are_apart(self, a: Record, b: Record) -> Bool {
  (a.room + @record_capacity <= b.room or b.room + @record_capacity <= a.room)
    and (a.tail is none or a.tail != b.tail)
    and every block in a.blocks { not b.blocks.has(block) }
}

// Whether a file of `size` bytes could be stored without disturbing the others, if it gave up the
// blocks and the tail that it has now.
pub spec fn Space.has_room_for(self, size: Int, own_blocks: Int, tail: PieceId?) -> Bool {
  tail_size = size % @disk.block_size
  needs_block = tail_size > 0 and not @packer.has_room(tail_size, tail else nothing)
  held_by_others = @disk.used_blocks() - own_blocks - Int(@frees_block(tail))
  size <= @record_capacity
    or held_by_others + size / @disk.block_size + Int(needs_block) <= @disk.max_blocks
}

// Whether a file could have `size` bytes all in blocks of its own, without disturbing the others.
pub spec fn Space.has_blocks_for(self, size: Int, record: Record) -> Bool {
  held_by_others = @disk.used_blocks() - record.blocks.size - Int(@frees_block(record.tail))
  held_by_others + size.ceil_div(@disk.block_size) <= @disk.max_blocks
}

spec fn Space.has_best_fit(self, record: Record) -> Bool {
  if record.tail is some(tail) { @packer.is_best_fit(tail) }
}

spec fn Space.frees_block(self, tail: PieceId?) -> Bool {
  tail is some(id) and not @packer.has_neighbor(id)
}

pub spec fn Space.has_same_layout(self, was: Space) -> Bool {
  @disk.block_size == was.disk.block_size
    and @disk.max_blocks == was.disk.max_blocks
    and @record_capacity == was.record_capacity
}

// Whether the blocks and tails that aren't this file's are the same as they were. So all that it
// took was free, and all that it gave up has been freed.
pub spec fn Space.spares_others(self, was: Space, record: Record, earlier: Record) -> Bool {
  @has_same_layout(was)
    and @rooms.size == was.rooms.size
    and record.room == earlier.room
    and @spares_other_bytes(was, earlier)
    and @own_blocks() - record.blocks.size == was.own_blocks() - earlier.blocks.size
    and (every block: Block {
      @is_other_block(record, block) == was.is_other_block(earlier, block)
    })
    and (every id: PieceId { @is_other_tail(record, id) == was.is_other_tail(earlier, id) })
    and every id: PieceId {
      if was.is_other_tail(earlier, id) {
        @packer.starts_as_in(was.packer, id) and @packer.size_of(id) == was.packer.size_of(id)
      }
    }
}

// Whether every block, tail and room that wasn't this file's still holds the same bytes.
pub spec fn Space.spares_other_bytes(self, was: Space, record: Record) -> Bool {
  (every block: Block {
    if was.is_other_block(record, block) {
      @disk.agrees_on(was.disk, block, 0, was.disk.block_size)
    }
  })
    and (every id: PieceId {
      if was.is_other_tail(record, id) {
        @disk.agrees_on(
          was.disk,
          was.packer.block_of(id),
          was.packer.offset_of(id),
          was.packer.size_of(id),
        )
      }
    })
    and every at in 0..was.rooms.size {
      record.room <= at < record.room + was.record_capacity or @rooms.get(at) == was.rooms.get(at)
    }
}

pub spec fn Space.is_other_block(self, record: Record, block: Block) -> Bool {
  @is_own(block) and not record.blocks.has(block)
}

pub spec fn Space.is_other_tail(self, record: Record, id: PieceId) -> Bool {
  @packer.is_tail(id) and record.tail != id
}

// Whether both have the same blocks and records' rooms in memory, with the same bytes in them.
pub spec fn Space.has_same_bytes(self, other: Space) -> Bool {
  @disk.bytes == other.disk.bytes and @rooms == other.rooms
}
