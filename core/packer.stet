// Finds places for tails in shared blocks, by best fit. It only keeps the map, and touches no
// bytes.
//
// Each shared block is divided into pieces, which are tails and the gaps between them. A piece is
// linked to those on either side, so that gaps merge as soon as they meet. Gaps of the same size
// are linked too, and a bit set says which sizes there are. So no call depends on the number of
// tails.

import bitset { BitSet }
import ./disk { Block, BlockSize, Place }

// A tail keeps its id and its place until it's removed.
pub type PieceId = u32

// This piece ends every list. It's never a gap, and its own links mean nothing, so they can be
// written without testing for the end.
const nothing: PieceId = 0

// A shared block always has a tail, and a tail is less than a block, so no piece fills one.
type Piece {
  block: Block = 0,
  offset: u16 = 0,
  size: u16 = 0,
  is_gap: Bool = false,

  // Its neighbors in the block.
  before: PieceId = nothing,
  after: PieceId = nothing,

  // For a gap, its neighbors in the list of gaps of this size.
  previous_gap: PieceId = nothing,
  next_gap: PieceId = nothing,
}

pub type Packer {
  block_size: BlockSize,
  pieces: List<Piece>,
  vacant: List<PieceId> = [],

  // For each size, the first gap in its list.
  first_gap: List<PieceId>,
  gap_sizes: BitSet,

  pub readonly shared_blocks: Size = 0,
}

pub fn Packer.new(block_size: BlockSize) -> Packer {
  Packer {
    block_size,
    pieces: [Piece {}],
    first_gap: List.filled(block_size, nothing),
    gap_sizes: BitSet.new(),
  }
}

pub fn Packer.place_of(self, tail: PieceId) -> Place {
  Place { block: @pieces[tail].block, offset: @pieces[tail].offset }
}

// Says whether a tail is the only one in its block.
pub fn Packer.is_alone(self, tail: PieceId) -> Bool { @size_with_gaps(tail) == @block_size }

// Says whether a gap would have `size` bytes, once the tail `without` had been removed.
pub fn Packer.has_gap(self, size: Size, without: PieceId?) -> Bool {
  tail = without else return @gap_sizes.first_from(size) is not none
  if not @is_alone(tail) {
    return @size_with_gaps(tail) >= size or @gap_sizes.first_from(size) is not none
  }

  // The tail's block would go with it, and so would that block's gaps. It has at most two, so one
  // of the first three in a list is elsewhere.
  block = @pieces[tail].block
  for gap_size in @gap_sizes.iter_from(size) {
    var gap = @first_gap[gap_size]
    for _ in 0..3 {
      if gap == nothing { break }
      if @pieces[gap].block != block { return true }
      gap = @pieces[gap].next_gap
    }
  }

  false
}

// Puts a tail at the start of the smallest gap that it fits, if there is one.
pub fn Packer.add_to_best_gap(edit self, size: Size) -> PieceId? {
  require size > 0

  tail = @first_gap[try @gap_sizes.first_from(size)]
  @unlist_gap(tail)
  @shrink(tail, size)
  tail
}

// Starts to share a block, with a tail at its start.
pub fn Packer.add_to_new_block(edit self, block: Block, size: Size) -> PieceId {
  require 0 < size < @block_size

  tail = @link(Piece { block, size: u16(size) })
  @add_gap_after(tail, @block_size - size)
  @shared_blocks += 1
  tail
}

// Keeps the first `size` bytes of a tail, where they are.
pub fn Packer.shrink(edit self, tail: PieceId, size: Size) {
  require 0 < size <= @pieces[tail].size

  freed = @pieces[tail].size - size
  @pieces[tail].size = u16(size)
  if freed > 0 { @add_gap_after(tail, freed) }
}

// Removes a tail. If it was the last in its block, returns that block, which is no longer shared.
pub fn Packer.remove(edit self, tail: PieceId) -> Block? {
  before = @absorb(@pieces[tail].before)
  after = @absorb(@pieces[tail].after)
  edit piece = @pieces[tail]
  size = before + piece.size + after
  if size == @block_size {
    @vacant.push(tail)
    @shared_blocks -= 1
    return piece.block
  }

  piece.offset -= u16(before)
  piece.size = u16(size)
  @list_gap(tail)
  none
}

fn Packer.size_with_gaps(self, tail: PieceId) -> Int {
  piece = @pieces[tail]
  @gap_size(piece.before) + piece.size + @gap_size(piece.after)
}

fn Packer.gap_size(self, id: PieceId) -> Size {
  if @pieces[id].is_gap { @pieces[id].size } else { 0 }
}

// Marks the `size` bytes that follow a tail as free, together with any gap that follows them.
fn Packer.add_gap_after(edit self, tail: PieceId, size: Size) {
  merged_size = size + @absorb(@pieces[tail].after)
  piece = @pieces[tail]
  gap = @link(Piece {
    block: piece.block,
    offset: piece.offset + piece.size,
    size: u16(merged_size),
    before: tail,
    after: piece.after,
  })

  @list_gap(gap)
}

// If this piece is a gap, deletes it and returns its size, for a neighbor to take over.
fn Packer.absorb(edit self, id: PieceId) -> Size {
  piece = @pieces[id]
  if not piece.is_gap { return 0 }

  @unlist_gap(id)
  @pieces[piece.before].after = piece.after
  @pieces[piece.after].before = piece.before
  @vacant.push(id)
  piece.size
}

// Stores a piece, between the neighbors that it names.
fn Packer.link(edit self, piece: Piece) -> PieceId {
  id = @vacant.pop() else {
    @pieces.push(Piece {})
    PieceId(@pieces.size - 1)
  }

  @pieces[id] = piece
  @pieces[piece.before].after = id
  @pieces[piece.after].before = id
  id
}

fn Packer.list_gap(edit self, gap: PieceId) {
  edit piece = @pieces[gap]
  size = piece.size
  next = @first_gap[size]
  piece.is_gap = true
  piece.previous_gap = nothing
  piece.next_gap = next

  @pieces[next].previous_gap = gap
  @first_gap[size] = gap
  @gap_sizes.add(size)
}

fn Packer.unlist_gap(edit self, gap: PieceId) {
  piece = @pieces[gap]
  @pieces[gap].is_gap = false
  @pieces[piece.previous_gap].next_gap = piece.next_gap
  @pieces[piece.next_gap].previous_gap = piece.previous_gap
  if piece.previous_gap == nothing {
    @first_gap[piece.size] = piece.next_gap
    if piece.next_gap == nothing { @gap_sizes.remove(piece.size) }
  }
}
