// The blocks that hold files' bytes, and which of them are free. Memory is taken as each block is
// first used, so a generous limit costs nothing.

// An offset within a block has to fit in 16 bits.
pub type BlockSize = Int where 1 <= it <= 1 << 16

// Blocks are numbered in 32 bits.
pub const block_limit = 1 << 32
pub type BlockCount = Int where 0 <= it <= block_limit
pub type Block = u32

pub data Place { block: Block, offset: Size }

pub type Disk {
  pub readonly block_size: BlockSize,
  max_blocks: BlockCount,
  pub readonly bytes: List<u8> = [],

  // How many blocks have ever been handed out, and those of them that have come back.
  touched: BlockCount = 0,
  released: List<Block> = [],
}

pub fn Disk.new(block_size: BlockSize, max_blocks: BlockCount) -> Disk {
  Disk { block_size, max_blocks }
}

pub fn Disk.used_blocks(self) -> Int { @touched - @released.size }

pub fn Disk.free_blocks(self) -> Int { @max_blocks - @used_blocks() }

// Hands out the block that was released last, which is the likeliest to be in the cache.
pub fn Disk.allocate(edit self) -> Block {
  require @free_blocks() > 0

  if @released.pop() is some(block) { return block }
  @bytes.grow_by(@block_size, 0)
  @touched += 1
  Block(@touched - 1)
}

// The block keeps its bytes until they're written over, so they can still be moved out of it.
pub fn Disk.release(edit self, block: Block) { @released.push(block) }

pub fn Disk.read(self, place: Place, size: Size) -> [u8] {
  from self

  address = @address(place)
  @bytes[address..address + size]
}

pub fn Disk.write(edit self, place: Place, bytes: [u8]) {
  spec start = (old self).address(place)

  require @address(place) <= @bytes.size - bytes.size
  claim @bytes == old @bytes[..start] + bytes + old @bytes[start + bytes.size..]

  address = @address(place)
  @bytes[address..address + bytes.size].copy_from(bytes)
}

// The two ranges may overlap.
pub fn Disk.move(edit self, source: Place, target: Place, size: Size) {
  @bytes.copy_items(@address(source), @address(target), size)
}

// Returns where a place is in `bytes`.
fn Disk.address(self, place: Place) -> Int { Int(place.block) * @block_size + place.offset }
