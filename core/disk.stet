// The blocks that hold files' bytes, and which of them are free. Memory is taken as each block is
// first used, so a generous limit costs nothing.

import ../tails { BlockCount, BlockSize, Place }

// Blocks are numbered in 32 bits.
pub const block_limit = 1 << 32
pub type Block = u32

pub type Disk {
  pub readonly block_size: BlockSize,
  pub readonly max_blocks: BlockCount,
  pub readonly bytes: List<u8> = [],

  // How many blocks have ever been handed out, and those of them that have come back.
  pub readonly touched: BlockCount = 0,
  released: List<Block> = [],
}
  // The limit is on the blocks in use. More may have been touched while it was higher.
  claim @touched - @released.size <= @max_blocks
  claim @bytes.size == @touched * @block_size
  // Only blocks that were handed out have come back, and none has come back twice.
  claim every block in @released { block < @touched }
  claim every i in 0..@released.size {
    every j in 0..i { @released[i] != @released[j] }
  }
  claim every method { @block_size == old @block_size }
  claim every method except [set_max_blocks] { @max_blocks == old @max_blocks }
  // A block is only given memory when every one that has some is in use.
  claim every method { @touched == max(old @touched, @used_blocks()) }

pub fn Disk.new(block_size: BlockSize, max_blocks: BlockCount) -> Disk {
  claim result.block_size == block_size and result.max_blocks == max_blocks
  claim result.used_blocks() == 0 and every block: Block { not result.is_used(block) }

  Disk { block_size, max_blocks }
}

pub fn Disk.used_blocks(self) -> Int { @touched - @released.size }

pub fn Disk.free_blocks(self) -> Int { @max_blocks - @used_blocks() }

pub fn Disk.set_max_blocks(edit self, max_blocks: BlockCount) {
  proved require @used_blocks() <= max_blocks
  claim never panics
  claim @max_blocks == max_blocks and @has_same_blocks(old self) and @keeps_bytes_of(old self)

  @max_blocks = max_blocks
}

// Hands out the block that was released last, which is the likeliest to be in the cache.
pub fn Disk.allocate(edit self) -> Block {
  require @free_blocks() > 0
  claim never panics
  claim not (old self).is_used(result) and @used_blocks() == (old self).used_blocks() + 1
  claim every block: Block {
    @is_used(block) == (block == result or (old self).is_used(block))
  }

  claim @keeps_bytes_of(old self)

  if @released.pop() is some(block) { return block }
  @bytes.grow_by(@block_size, 0)
  @touched += 1
  Block(@touched - 1)
}

// The block keeps its bytes until they're written over, so they can still be moved out of it.
pub fn Disk.release(edit self, block: Block) {
  proved require @is_used(block)
  claim never panics
  claim @used_blocks() == (old self).used_blocks() - 1
  claim every other: Block {
    @is_used(other) == (other != block and (old self).is_used(other))
  }

  claim @keeps_bytes_of(old self)

  @released.push(block)
}

pub fn Disk.read(self, place: Place, size: Size) -> [u8] {
  from self
  proved require @has_range(place, size)
  claim never panics
  claim result.size == size
  claim every i in 0..size { result[i] == @byte(place.block, place.offset + i) }

  address = @address(place)
  @bytes[address..address + size]
}

pub fn Disk.write(edit self, place: Place, bytes: [u8]) {
  require place.offset + bytes.size <= @block_size
  proved require @has_range(place, bytes.size)
  claim never panics
  claim @has_same_blocks(old self) and @differs_only_at(old self, place, bytes.size)
  claim every at in place.offset..place.offset + bytes.size {
    @byte(place.block, at) == bytes[at - place.offset]
  }

  address = @address(place)
  @bytes[address..address + bytes.size].copy_from(bytes)
}

// The two ranges may overlap.
pub fn Disk.move(edit self, source: Place, target: Place, size: Size) {
  proved require @has_range(source, size) and @has_range(target, size)
  claim never panics
  claim @has_same_blocks(old self) and @differs_only_at(old self, target, size)
  claim every at in target.offset..target.offset + size {
    @byte(target.block, at) == (old self).byte(source.block, at - target.offset + source.offset)
  }

  @bytes.copy_items(@address(source), @address(target), size)
}

// Returns where a place is in `bytes`.
fn Disk.address(self, place: Place) -> Int { Int(place.block) * @block_size + place.offset }

// Whether a block has been handed out, and hasn't come back.
pub spec fn Disk.is_used(self, block: Block) -> Bool {
  block < @touched and not @released.has(block)
}

// Whether these bytes are all inside one block, which has been given its memory.
spec fn Disk.has_range(self, place: Place, size: Int) -> Bool {
  place.block < @touched and place.offset + size <= @block_size
}

// What a block holds at an offset. One that has never been used holds zeros.
pub spec fn Disk.byte(self, block: Block, offset: Int) -> u8 {
  opaque

  @bytes.get(block * @block_size + offset) else 0
}

pub spec fn Disk.has_same_blocks(self, other: Disk) -> Bool {
  @touched == other.touched and @released == other.released
}

// Whether no block's bytes have changed, though more blocks may have been given their memory.
pub spec fn Disk.keeps_bytes_of(self, was: Disk) -> Bool {
  @touched >= was.touched and every block: Block {
    every at in 0..@block_size { @byte(block, at) == was.byte(block, at) }
  }
}

// Whether a part of one block holds the same bytes in both.
pub spec fn Disk.agrees_on(self, other: Disk, block: Block, offset: Int, size: Int) -> Bool {
  every at in offset..offset + size { @byte(block, at) == other.byte(block, at) }
}

// Whether every byte is the same in both, apart from the `size` that start at `place`.
pub spec fn Disk.differs_only_at(self, other: Disk, place: Place, size: Int) -> Bool {
  every block: Block {
    every at in 0..@block_size {
      (block == place.block and place.offset <= at < place.offset + size)
        or @byte(block, at) == other.byte(block, at)
    }
  }
}
