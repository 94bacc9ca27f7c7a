// Decides where each file's bytes lie, and moves them as the file grows and shrinks.

import ./disk { Block, BlockCount, BlockSize, Disk, Place }
import ./packer { Packer, PieceId }

// Says where one file's bytes are. They fill its own blocks in order, and the rest are in its
// packed tail. If it has neither, they're in the record's room.
pub type Record {
  // Where this record's room starts in `Space.rooms`.
  room: Size,

  pub readonly size: Size = 0,
  pub readonly blocks: List<Block> = [],
  pub readonly tail: PieceId? = none,
}

pub fn Record.is_inline(self) -> Bool { @blocks.is_empty() and @tail is none }

// Where a growing file's partial last block goes. A block of its own lets later appends go straight
// in, and a shared block saves a copy if there won't be any.
pub type Ending = own_block | shared_block

pub type Space {
  pub readonly disk: Disk,
  pub readonly packer: Packer,

  // The part of each record that holds contents. Its size is only known at run time, so the rooms
  // lie end to end here, which saves an allocation for each file.
  pub readonly record_capacity: Size,
  rooms: List<u8> = [],
} where record_capacity < disk.block_size

pub fn Space.new(block_size: BlockSize, record_capacity: Size, max_blocks: BlockCount) -> Space {
  require record_capacity < block_size

  Space { disk: Disk.new(block_size, max_blocks), packer: Packer.new(block_size), record_capacity }
}

pub fn Space.new_record(edit self) -> Record {
  room = @rooms.size
  @rooms.grow_by(@record_capacity, 0)
  Record { room }
}

// Borrows the file's bytes from `offset` on, as far as they lie together.
pub fn Space.run_at(self, record: Record, offset: Size) -> [u8] {
  from self
  require offset < record.size

  if record.is_inline() {
    return @rooms[record.room + offset..record.room + record.size]
  }

  @disk.read(@place_of(record, offset), min(record.size - offset, @left_in_block(offset)))
}

// Says whether there's room for a new file of this size.
pub fn Space.can_add(self, size: Size) -> Bool {
  size <= @record_capacity or @choose_ending(Record { room: 0 }, size, :shared_block) is not none
}

// Returns false, and changes nothing, if there's no room. If the tail needs a new place, it goes
// where `wanted` says whenever it can.
pub fn Space.append(edit self, edit record: Record, bytes: [u8], wanted: Ending) -> Bool {
  claim result or (identical(self, old self) and identical(record, old record))

  if bytes.is_empty() { return true }

  // A packed tail that grows needs a new place, and the record has room even in a full store.
  size = record.size + bytes.size
  if record.blocks.is_empty() and size <= @record_capacity {
    if record.tail is not none { @move_into_record(edit record) }
    @rooms[record.room + record.size..record.room + size].copy_from(bytes)
    record.size = size
    return true
  }

  if size > record.blocks.size * @disk.block_size {
    ending = @choose_ending(record, size, wanted) else return false
    @make_room(edit record, size, ending)
  }

  @write_at_end(edit record, bytes)
  true
}

// Cuts the file to `size`, and gives back the space that it no longer needs. No bytes move.
pub fn Space.truncate(edit self, edit record: Record, size: Size) {
  require size <= record.size

  if record.tail is some(tail) {
    tail_size = size - record.blocks.size * @disk.block_size
    if tail_size > 0 { @packer.shrink(tail, tail_size) } else { @release_tail(edit record) }
  }

  block_count = size.ceil_div(@disk.block_size)
  while record.blocks.size > block_count and record.blocks.pop() is some(block) {
    @disk.release(block)
  }

  record.size = size
}

// Puts the file in its smallest form. This never needs a free block.
pub fn Space.settle(edit self, edit record: Record) {
  claim record.size == old record.size
  claim if record.size <= @record_capacity { record.is_inline() }

  if record.is_inline() { return }
  if record.size <= @record_capacity {
    @move_into_record(edit record)
  } else if record.size < record.blocks.size * @disk.block_size {
    @pack_last_block(edit record)
  }
}

// Decides where a file that grows to `size` will end, or returns none if there's no room.
fn Space.choose_ending(self, record: Record, size: Size, wanted: Ending) -> Ending? {
  tail_size = size % @disk.block_size
  frees_block = record.tail is some(tail) and @packer.is_alone(tail)
  spare = @disk.free_blocks() + Int(frees_block) + record.blocks.size - size / @disk.block_size

  if spare < 0 { return none }
  if tail_size == 0 or spare > 0 { return wanted }
  if @packer.has_gap(tail_size, without: record.tail) { :shared_block } else { none }
}

// Gives the file space for `size` bytes, and moves into it whatever was in its record or its packed
// tail. `choose_ending` has checked that there's enough.
fn Space.make_room(edit self, edit record: Record, size: Size, ending: Ending) {
  was_inline = record.is_inline()
  tail_start = record.blocks.size * @disk.block_size
  source = record.tail.map(tail => @packer.place_of(tail))

  // Releasing a tail leaves its bytes, and nothing is written until they've been moved.
  @release_tail(edit record)
  while record.blocks.size < size / @disk.block_size { record.blocks.push(@disk.allocate()) }

  tail_size = size % @disk.block_size
  if tail_size > 0 {
    match ending {
      :own_block => record.blocks.push(@disk.allocate())
      :shared_block => record.tail = @place_tail(tail_size)
    }
  }

  if was_inline {
    @disk.write(@place_of(record, 0), @rooms[record.room..record.room + record.size])
  } else if source is some(place) {
    @disk.move(place, @place_of(record, tail_start), record.size - tail_start)
  }
}

// Moves the bytes of a partly filled last block to a gap. If none fits, that block becomes shared.
fn Space.pack_last_block(edit self, edit record: Record) {
  tail_size = record.size % @disk.block_size
  block = record.blocks.pop() else panic("the file has a last block")
  if @packer.add_to_best_gap(tail_size) is some(tail) {
    @disk.move(Place { block, offset: 0 }, @packer.place_of(tail), tail_size)
    @disk.release(block)
    record.tail = tail
  } else {
    record.tail = @packer.add_to_new_block(block, tail_size)
  }
}

fn Space.place_tail(edit self, size: Size) -> PieceId {
  @packer.add_to_best_gap(size) else { @packer.add_to_new_block(@disk.allocate(), size) }
}

fn Space.release_tail(edit self, edit record: Record) {
  tail = record.tail.take() else return
  if @packer.remove(tail) is some(block) { @disk.release(block) }
}

fn Space.move_into_record(edit self, edit record: Record) {
  size = record.size
  @rooms[record.room..record.room + size].copy_from(@disk.read(@place_of(record, 0), size))
  @truncate(edit record, 0)
  record.size = size
}

// The file must already have the space for these bytes.
fn Space.write_at_end(edit self, edit record: Record, bytes: [u8]) {
  var rest = bytes
  while not rest.is_empty() {
    decreases rest.size

    count = min(rest.size, @left_in_block(record.size))
    @disk.write(@place_of(record, record.size), rest[..count])
    record.size += count
    rest = rest[count..]
  }
}

// Returns where on the disk the file's byte at `offset` belongs.
fn Space.place_of(self, record: Record, offset: Size) -> Place {
  start = match record.blocks.get(offset / @disk.block_size) {
    some(block) => Place { block, offset: 0 }
    none => @packer.place_of(record.tail else panic("what's past the blocks is in the tail"))
  }

  Place { block: start.block, offset: start.offset + offset % @disk.block_size }
}

fn Space.left_in_block(self, offset: Size) -> Int { @disk.block_size - offset % @disk.block_size }

// Whether every block and every record's room holds the same bytes in both.
pub spec fn Space.has_same_bytes(self, other: Space) -> Bool {
  @disk.bytes == other.disk.bytes and @rooms == other.rooms
}
