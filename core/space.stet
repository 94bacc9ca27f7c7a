// Decides where each file's bytes lie, and moves them as the file grows and shrinks.

import ./disk { Block, BlockCount, BlockSize, Disk }

// Says where one file's bytes are.
pub type Record { pub readonly size: Size = 0, pub readonly blocks: List<Block> = [] }

pub type Space { pub readonly disk: Disk }

pub fn Space.new(block_size: BlockSize, max_blocks: BlockCount) -> Space {
  Space { disk: Disk.new(block_size, max_blocks) }
}

pub fn Space.new_record(self) -> Record { Record {} }

// Borrows the file's bytes from `offset` on, as far as they lie together.
pub fn Space.run_at(self, record: Record, offset: Size) -> [u8] {
  from self
  require offset < record.size

  address = @address_of(record, offset)
  @disk.bytes[address..address + min(record.size - offset, @left_in_block(offset))]
}

// Returns false, and changes nothing, if there's no room.
pub fn Space.append(edit self, edit record: Record, bytes: [u8]) -> Bool {
  block_count = (record.size + bytes.size).ceil_div(@disk.block_size)
  if block_count - record.blocks.size > @disk.free_blocks() { return false }

  while record.blocks.size < block_count { record.blocks.push(@disk.allocate()) }
  @write_at_end(edit record, bytes)
  true
}

// Gives back all that the file holds.
pub fn Space.clear(edit self, edit record: Record) {
  while record.blocks.pop() is some(block) { @disk.release(block) }
  record.size = 0
}

// The file must already have the space for these bytes.
fn Space.write_at_end(edit self, edit record: Record, bytes: [u8]) {
  var rest = bytes
  while not rest.is_empty() {
    decreases rest.size

    count = min(rest.size, @left_in_block(record.size))
    @disk.write(@address_of(record, record.size), rest[..count])
    record.size += count
    rest = rest[count..]
  }
}

// Returns where on the disk the file's byte at `offset` belongs.
fn Space.address_of(self, record: Record, offset: Size) -> Int {
  @disk.address(record.blocks[offset / @disk.block_size]) + offset % @disk.block_size
}

fn Space.left_in_block(self, offset: Size) -> Int { @disk.block_size - offset % @disk.block_size }
