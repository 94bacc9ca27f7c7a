// Finds places for tails in shared blocks, by best fit. It only keeps the map, and touches no
// bytes.
//
// Each shared block is divided into pieces, which are tails and the gaps between them. A piece is
// linked to those on either side, so that gaps merge as soon as they meet. Gaps of the same size
// are linked too, and a bit set says which sizes there are. So no call depends on the number of
// tails.

part proofs/packer, proofs/gaps

import bitset { BitSet }
import ../tails { BlockSize, Place }
import ./disk { Block }

// A tail keeps its id and its place until it's removed.
pub type PieceId = u32

// This piece ends every list. It's never a gap, and its own links mean nothing, so they can be
// written without testing for the end.
pub const nothing: PieceId = 0

// An unused piece is in no block, and its other fields mean nothing.
type Kind = unused | tail | gap

// A shared block always has a tail, and a tail is less than a block, so no piece fills one.
type Piece {
  block: Block = 0,
  offset: u16 = 0,
  size: u16 = 0,
  kind: Kind = :unused,
  listed_at: ProofOnly<Listings> = proof_only(Listings {}),

  // Its neighbors in the block.
  before: PieceId = nothing,
  after: PieceId = nothing,

  // For a gap, its neighbors in the list of gaps of this size.
  previous_gap: PieceId = nothing,
  next_gap: PieceId = nothing,
}

pub type Packer {
  pub readonly block_size: BlockSize,
  pieces: List<Piece>,
  vacant: List<PieceId> = [],

  // For each size, the first gap in its list.
  first_gap: List<PieceId>,
  gap_sizes: BitSet,
  listings: ProofOnly<Listings> = proof_only(Listings {}),

  // How many blocks are shared, and which.
  pub readonly shared_blocks: Size = 0,
  pub readonly shared: ProofOnly<SpecSet<Block>> = proof_only(SpecSet<Block>()),
}
  claim every method { @block_size == old @block_size }
  claim every pub method { @is_valid() }

pub fn Packer.new(block_size: BlockSize) -> Packer {
  claim result.is_valid() and result.block_size == block_size and result.shared_blocks == 0
  claim every id: PieceId { not result.is_tail(id) }
  claim every block: Block { not result.is_shared(block) }

  Packer {
    block_size,
    pieces: [Piece {}],
    first_gap: List.filled(block_size, nothing),
    gap_sizes: BitSet.new(),
  }
}

pub fn Packer.place_of(self, tail: PieceId) -> Place {
  Place { block: @pieces[tail].block, offset: @pieces[tail].offset }
}

// Says whether a tail is the only one in its block.
pub fn Packer.is_alone(self, tail: PieceId) -> Bool {
  proved require @is_valid() and @is_tail(tail)
  claim never panics
  claim result == not @has_neighbor(tail)

  @size_with_gaps(tail) == @block_size
}

// Says whether a gap would have `size` bytes, once the tail `without` had been removed.
pub fn Packer.has_gap(self, size: Size, without: PieceId?) -> Bool {
  proved require @is_valid() and size > 0
  proved require if without is some(tail) { @is_tail(tail) }
  claim never panics
  claim result == @has_room(size, without else nothing)

  proof gaps_have_their_bits(self)
  proof room_is_in_a_gap(self, size, without else nothing)
  tail = without else return @gap_sizes.first_from(size) is not none
  if not @is_alone(tail) {
    return @size_with_gaps(tail) >= size or @gap_sizes.first_from(size) is not none
  }

  // The tail's block would go with it, and so would that block's gaps.
  var least = size
  while @gap_sizes.first_from(least) is some(gap_size) {
    invariant least >= size
    invariant every id: PieceId {
      if @fits(id, size) and @size_of(id) < least { @block_of(id) == @block_of(tail) }
    }

    decreases max(@block_size - least, 0)

    if @has_gap_elsewhere(gap_size, tail) { return true }
    least = gap_size + 1
  }

  false
}

// Puts a tail at the start of the smallest gap that it fits, if there is one.
pub fn Packer.add_to_best_gap(edit self, size: Size) -> PieceId? {
  require size > 0
  proved require @is_valid()
  claim never panics except [Packer.new_piece]
  claim (result is not none) == (old self).has_room(size, nothing)
  claim identical(@shared, old @shared) and @shared_blocks == old @shared_blocks
  claim if result is some(tail) {
    @has_added(old self, tail, size)
      and (old self).is_best_gap(tail, size)
      and @starts_as_in(old self, tail)
  } else {
    identical(self, old self) and every id: PieceId { not @fits(id, size) }
  }

  claim if result is some(tail) { @is_best_fit(tail) }

  proof gaps_have_their_bits(self)
  proof room_is_in_a_gap(self, size, nothing)
  tail = @first_gap[try @gap_sizes.first_from(size)]
  @unlist_gap(tail)
  @pieces[tail].kind = :tail

  // A gap has no gaps beside it.
  prove @span_of(tail) == (old self).size_of(tail)
  @shrink(tail, size)
  tail
}

// Starts to share a block, with a tail at its start. That's only for a tail that fits in no gap.
pub fn Packer.add_to_new_block(edit self, block: Block, size: Size) -> PieceId {
  require 0 < size < @block_size
  proved require @is_valid() and not @is_shared(block) and not @has_room(size, nothing)
  claim never panics except [Packer.new_piece]
  claim @has_added(old self, result, size)
    and @block_of(result) == block
    and @offset_of(result) == 0
  claim every other: Block {
    @is_shared(other) == (other == block or (old self).is_shared(other))
  }

  claim @shared_blocks == old @shared_blocks + 1
  claim @is_best_fit(result)

  proof room_is_in_a_gap(self, size, nothing)
  proof set_of_blocks_is_small(@shared)
  tail = @link(Piece { block, size: u16(size), kind: :tail })
  @shared_blocks += 1
  @shared = proof_only(@shared.with_key(block))
  @add_gap_after(tail, @block_size - size)
  tail
}

// Keeps the first `size` bytes of a tail, where they are.
pub fn Packer.shrink(edit self, tail: PieceId, size: Size) {
  require 0 < size <= @pieces[tail].size
  proved require @is_valid() and @is_tail(tail)
  claim never panics except [Packer.new_piece]
  claim @is_tail(tail) and @size_of(tail) == size and @starts_as_in(old self, tail)
  claim @has_same_tails(old self, except: tail)
  claim @span_of(tail) == (old self).span_of(tail) and @has_no_new_gaps(old self, beside: tail)
  claim identical(@shared, old @shared) and @shared_blocks == old @shared_blocks

  freed = @pieces[tail].size - size
  @pieces[tail].size = u16(size)
  if freed > 0 { @add_gap_after(tail, freed) }
}

// Removes a tail. If it was the last in its block, returns that block, which is no longer shared.
pub fn Packer.remove(edit self, tail: PieceId) -> Block? {
  spec block = (old self).block_of(tail)

  proved require @is_valid() and @is_tail(tail)
  claim never panics
  claim not @is_tail(tail) and @has_same_tails(old self, except: tail)
  claim if (old self).has_neighbor(tail) { result is none } else { result == block }
  claim every other: Block {
    @is_shared(other) == (result != other and (old self).is_shared(other))
  }

  claim @shared_blocks == old @shared_blocks - Int(result is not none)

  proof alone_if_it_spans_the_block(self, tail)
  before = @absorb(@pieces[tail].before)
  after = @absorb(@pieces[tail].after)
  edit piece = @pieces[tail]
  size = before + piece.size + after
  if size == @block_size {
    piece.kind = :unused
    @vacant.push(tail)
    @shared_blocks -= 1
    @shared = proof_only(@shared.without(block))
    return piece.block
  }

  piece.offset -= u16(before)
  piece.size = u16(size)
  @list_gap(tail)
  proof merging_keeps_the_tiling(self, old self, tail)
  none
}

// Says whether there's a gap of just this size outside a lone tail's block. That block has at most
// two gaps, so it's enough to look at the first three in the list.
fn Packer.has_gap_elsewhere(self, size: Size, tail: PieceId) -> Bool {
  proved require @is_valid() and @is_tail(tail) and not @has_neighbor(tail) and size < @block_size
  claim never panics
  claim result == any id: PieceId { @is_gap_of(id, size) and @block_of(id) != @block_of(tail) }

  proof three_gaps_are_enough(self, size, tail)
  var gap = @first_gap[size]
  for step in 0..3 {
    invariant gap == @nth_gap(size, step) and (gap == nothing or @is_gap_of(gap, size))
    invariant every n in 0..step { @block_of(@nth_gap(size, n)) == @block_of(tail) }

    if gap == nothing { break }
    if @pieces[gap].block != @pieces[tail].block { return true }
    gap = @pieces[gap].next_gap
  }

  false
}

fn Packer.size_with_gaps(self, tail: PieceId) -> Int {
  piece = @pieces[tail]
  @gap_size(piece.before) + piece.size + @gap_size(piece.after)
}

fn Packer.gap_size(self, id: PieceId) -> Size {
  if @pieces[id].kind is :gap { @pieces[id].size } else { 0 }
}

// Marks the `size` bytes that follow a tail as free, together with any gap that follows them.
fn Packer.add_gap_after(edit self, tail: PieceId, size: Size) {
  proved require @lists_are_valid() and @vacant_is_valid() and @is_tail(tail)
  proved require size > 0 and @tiles_blocks(tail, size)
  proved require @loses_no_piece(except: nothing)
  claim never panics except [Packer.new_piece]
  claim @lists_are_valid() and @vacant_is_valid() and @tiles_blocks(nothing, 0)
  claim @loses_no_piece(except: nothing)
  claim @has_same_tails(old self, except: nothing)
  claim @span_of(tail) == (old self).span_of(tail) + size
  claim @has_no_new_gaps(old self, beside: tail)
  claim identical(@shared, old @shared) and @shared_blocks == old @shared_blocks

  merged_size = size + @absorb(@pieces[tail].after)
  piece = @pieces[tail]
  gap = @link(Piece {
    block: piece.block,
    offset: piece.offset + piece.size,
    size: u16(merged_size),
    before: tail,
    after: piece.after,
  })

  @list_gap(gap)
}

// If this piece is a gap, deletes it and returns its size, for a neighbor to take over.
fn Packer.absorb(edit self, id: PieceId) -> Size {
  spec gap = (old self).piece(id)

  proved require @lists_are_valid() and @vacant_is_valid()
  proved require id < @pieces.size
    and (gap.kind is not :gap or max(gap.before, gap.after) < @pieces.size)
  claim @pieces.size == old @pieces.size
  claim if (old self).loses_no_piece(except: nothing) { @loses_no_piece(except: nothing) }
  claim never panics
  claim @lists_are_valid() and @vacant_is_valid()
  claim identical(@shared, old @shared) and @shared_blocks == old @shared_blocks
  claim if gap.kind is :gap {
    result == gap.size and @has_unlinked(old self, id)
  } else {
    result == 0 and identical(self, old self)
  }

  piece = @pieces[id]
  if piece.kind is not :gap { return 0 }

  @unlist_gap(id)
  @pieces[piece.before].after = piece.after
  @pieces[piece.after].before = piece.before
  @vacant.push(id)
  piece.size
}

// Stores a piece, between the neighbors that it names.
fn Packer.link(edit self, piece: Piece) -> PieceId {
  proved require @lists_are_valid() and @vacant_is_valid() and piece.kind is not :gap
  proved require piece.before == nothing or @is_live(piece.before)
  proved require piece.after == nothing or @is_live(piece.after)
  proved require @loses_no_piece(except: nothing)
  claim never panics except [Packer.new_piece]
  claim @lists_are_valid() and @vacant_is_valid()
  claim identical(@shared, old @shared) and @shared_blocks == old @shared_blocks
  claim nothing < result < @pieces.size and not @vacant.has(result)
  claim @loses_no_piece(except: result)
  claim (old self).piece(result).kind is :unused and @has_linked(old self, result, piece)

  id = @vacant.pop() else { @new_piece() }
  @pieces[id] = piece
  @pieces[piece.before].after = id
  @pieces[piece.after].before = id
  id
}

// This panics if there are already 2^32 pieces, which take over 100 GB.
fn Packer.new_piece(edit self) -> PieceId {
  // A piece is only made when every other is a tail or a gap.
  proved require every id: PieceId {
    if nothing < id < @pieces.size { @is_live(id) }
  }

  id = PieceId.of(@pieces.size) else panic("there are too many tails and gaps")
  @pieces.push(Piece {})
  id
}

fn Packer.list_gap(edit self, gap: PieceId) {
  proved require @lists_are_valid()
    and nothing < gap < @pieces.size
    and @piece(gap).kind is not :gap
  proved require @size_of(gap) < @block_size
  claim never panics
  claim @lists_are_valid() and @only_kind_changed(old self, gap, :gap)

  edit piece = @pieces[gap]
  size = piece.size
  next = @first_gap[size]
  piece.kind = :gap
  piece.previous_gap = nothing
  piece.next_gap = next

  @pieces[next].previous_gap = gap
  @first_gap[size] = gap
  @gap_sizes.add(size)
  @pieces[gap].listed_at = proof_only(@listings)
  @listings = proof_only(Listings { count: @listings.count + 1 })
}

fn Packer.unlist_gap(edit self, gap: PieceId) {
  proved require @lists_are_valid() and @piece(gap).kind is :gap
  claim never panics
  claim @lists_are_valid() and @only_kind_changed(old self, gap, :unused)

  piece = @pieces[gap]
  @pieces[gap].kind = :unused
  @pieces[piece.previous_gap].next_gap = piece.next_gap
  @pieces[piece.next_gap].previous_gap = piece.previous_gap
  if piece.previous_gap == nothing {
    @first_gap[piece.size] = piece.next_gap
    if piece.next_gap == nothing { @gap_sizes.remove(piece.size) }
  }
}

// The claims above are written in these terms, and in those of proofs/packer.stet.

pub spec fn Packer.is_valid(self) -> Bool {
  opaque

  claim if result {
    @tails_are_apart() and @shared_blocks_have_tails() and not @is_tail(nothing)
  }

  @lists_are_valid()
    and @vacant_is_valid()
    and @loses_no_piece(except: nothing)
    and @tiles_blocks(nothing, 0)
    and @shared_blocks == @shared.size()
    and @shared_blocks_have_tails()
}

pub spec fn Packer.is_tail(self, id: PieceId) -> Bool { @piece(id).kind is :tail }
pub spec fn Packer.block_of(self, id: PieceId) -> Block { @piece(id).block }
pub spec fn Packer.offset_of(self, id: PieceId) -> Int { @piece(id).offset }
pub spec fn Packer.size_of(self, id: PieceId) -> Int { @piece(id).size }
pub spec fn Packer.is_shared(self, block: Block) -> Bool { @shared.has(block) }

pub spec fn Packer.shared_blocks_have_tails(self) -> Bool {
  every block: Block {
    if @is_shared(block) {
      any id: PieceId { @is_tail(id) and @block_of(id) == block }
    }
  }
}

// Whether there's another tail in this one's block.
pub spec fn Packer.has_neighbor(self, tail: PieceId) -> Bool {
  any id: PieceId { @are_neighbors(tail, id) }
}

spec fn Packer.are_neighbors(self, tail: PieceId, other: PieceId) -> Bool {
  other != tail and @is_tail(other) and @block_of(other) == @block_of(tail)
}

// Whether a block that has a tail also has `size` bytes in a row that no tail covers, if the tail
// `without` isn't counted. This goes by the tails alone, and not by the gaps that the packer keeps.
pub spec fn Packer.has_room(self, size: Int, without: PieceId) -> Bool {
  opaque

  any tail: PieceId {
    tail != without
      and @is_tail(tail)
      and any offset: u16 { @is_free(@block_of(tail), offset, size, without) }
  }
}

pub spec fn Packer.is_free(self, block: Block, offset: Int, size: Int, without: PieceId) -> Bool {
  offset + size <= @block_size and every id: PieceId {
    if id != without and @is_tail(id) and @block_of(id) == block {
      offset + size <= @offset_of(id) or @offset_of(id) + @size_of(id) <= offset
    }
  }
}

// Whether a piece is a gap with room for `size` bytes.
pub spec fn Packer.fits(self, id: PieceId, size: Int) -> Bool {
  @piece(id).kind is :gap and @size_of(id) >= size
}

pub spec fn Packer.is_best_gap(self, gap: PieceId, size: Int) -> Bool {
  @fits(gap, size) and every id: PieceId {
    if @fits(id, size) { @size_of(gap) <= @size_of(id) }
  }
}

// Whether a tail, if it were lifted out, would fit in no smaller gap than the one it left, and was
// at the start of that one. If it's alone in its block, that means in no other block's gap. This
// goes by where the tail has ended up, so it doesn't matter which calls put it there.
pub spec fn Packer.is_best_fit(self, tail: PieceId) -> Bool {
  opaque

  @piece(@piece(tail).before).kind is not :gap and every id: PieceId {
    if @fits(id, @size_of(tail)) and not @is_beside(id, tail) { @size_of(id) >= @span_of(tail) }
  }
}

spec fn Packer.is_beside(self, id: PieceId, tail: PieceId) -> Bool {
  id == @piece(tail).before or id == @piece(tail).after
}

pub spec fn Packer.starts_as_in(self, was: Packer, id: PieceId) -> Bool {
  @block_of(id) == was.block_of(id) and @offset_of(id) == was.offset_of(id)
}

// Whether both have the same tails, with the same places and sizes, apart from one.
pub spec fn Packer.has_same_tails(self, was: Packer, except: PieceId) -> Bool {
  every id: PieceId {
    if id != except and (@is_tail(id) or was.is_tail(id)) {
      @is_tail(id)
        and was.is_tail(id)
        and @starts_as_in(was, id)
        and @size_of(id) == was.size_of(id)
    }
  }
}

pub spec fn Packer.has_added(self, was: Packer, tail: PieceId, size: Int) -> Bool {
  @is_tail(tail)
    and not was.is_tail(tail)
    and @size_of(tail) == size
    and @has_same_tails(was, except: tail)
}
