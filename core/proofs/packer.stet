// What the packer's links mean, and the lemmas about them. None of this is compiled.

part of packer

// How many times a gap has been listed. Each list is newest first, so none can have a cycle.
spec data Listings { count: Int = 0 }

spec fn Packer.piece(self, id: PieceId) -> Piece { @pieces.get(id) else Piece {} }

// Each gap is in the list for its size, and the bit set has the sizes whose lists aren't empty.
spec fn Packer.lists_are_valid(self) -> Bool {
  @pieces.size > 0
    and @piece(nothing).kind is :unused
    and @first_gap.size == @block_size
    and (every size: Int {
      @gap_sizes.has(size) == (0 <= size < @block_size and @first_gap[size] != nothing)
    })
    and (every size in 0..@block_size {
      first = @piece(@first_gap[size])
      @first_gap[size] == nothing
        or (first.kind is :gap and first.size == size and first.previous_gap == nothing)
    })
    and every id: PieceId {
      if @piece(id).kind is :gap { @is_listed(id) }
    }
}

spec fn Packer.is_listed(self, id: PieceId) -> Bool {
  gap = @piece(id)
  previous = @piece(gap.previous_gap)
  next = @piece(gap.next_gap)
  is_reached = if gap.previous_gap == nothing {
    @first_gap.get(gap.size) == id
  } else {
    previous.kind is :gap
      and previous.size == gap.size
      and previous.next_gap == id
      and previous.listed_at.count > gap.listed_at.count
  }

  is_reached
    and gap.listed_at.count < @listings.count
    and (gap.next_gap == nothing
      or (next.kind is :gap and next.size == gap.size and next.previous_gap == id))
}

// The vacant list has only unused pieces, and has none twice.
spec fn Packer.vacant_is_valid(self) -> Bool {
  (every id in @vacant { nothing < id < @pieces.size and @piece(id).kind is :unused })
    and every i in 0..@vacant.size {
      every j in 0..i { @vacant[i] != @vacant[j] }
    }
}

// Whether each unused piece is in the vacant list, apart from one that's about to be used.
spec fn Packer.loses_no_piece(self, except: PieceId) -> Bool {
  every id: PieceId {
    if nothing < id < @pieces.size and id != except and not @is_live(id) { @vacant.has(id) }
  }
}

spec fn Packer.is_live(self, id: PieceId) -> Bool { @piece(id).kind is not :unused }

// The pieces cover each shared block in the order of their links, with no overlap and no two gaps
// side by side. Partway through a change, the `slack` bytes after the tail `short` are in no piece.
spec fn Packer.tiles_blocks(self, short: PieceId, slack: Int) -> Bool {
  (every id: PieceId {
    if @is_live(id) {
      @is_shared(@block_of(id))
        and 0 < @size_of(id) < @block_size
        and @end_of(id, short, slack) <= @block_size
    }
  })
    and (every id: PieceId {
      if @is_live(id) { @meets_before(id, short, slack) }
    })
    and (every id: PieceId {
      if @is_live(id) { @meets_after(id, short, slack) }
    })
    and every a: PieceId {
      every b: PieceId {
        if a != b and @is_live(a) and @is_live(b) and @block_of(a) == @block_of(b) {
          @end_of(a, short, slack) <= @offset_of(b) or @end_of(b, short, slack) <= @offset_of(a)
        }
      }
    }
}

spec fn Packer.end_of(self, id: PieceId, short: PieceId, slack: Int) -> Int {
  @offset_of(id) + @size_of(id) + if id == short { slack } else { 0 }
}

spec fn Packer.meets_before(self, id: PieceId, short: PieceId, slack: Int) -> Bool {
  before = @piece(id).before
  if before == nothing { return @offset_of(id) == 0 }
  @is_live(before)
    and @piece(before).after == id
    and @block_of(before) == @block_of(id)
    and @end_of(before, short, slack) == @offset_of(id)
    and (@is_tail(id) or @is_tail(before))
}

spec fn Packer.meets_after(self, id: PieceId, short: PieceId, slack: Int) -> Bool {
  after = @piece(id).after
  if after == nothing { return @end_of(id, short, slack) == @block_size }
  @is_live(after)
    and @piece(after).before == id
    and @block_of(after) == @block_of(id)
    and @end_of(id, short, slack) == @offset_of(after)
    and (@is_tail(id) or @is_tail(after))
}

// Whether the only change is that a piece is gone, and its neighbors are linked to each other.
spec fn Packer.has_unlinked(self, was: Packer, gone: PieceId) -> Bool {
  every id: PieceId {
    now = @piece(id)
    then = was.piece(id)
    id == nothing
      or (now.covers_same(then)
        and now.kind == (if id == gone { :unused } else { then.kind })
        and now.before
          == (if id == was.piece(gone).after { was.piece(gone).before } else { then.before })
        and now.after
          == (if id == was.piece(gone).before { was.piece(gone).after } else { then.after }))
  }
}

// Whether the only change is that a piece has been added, and its neighbors are linked to it.
spec fn Packer.has_linked(self, was: Packer, added: PieceId, piece: Piece) -> Bool {
  @piece(added).lies_like(piece) and @piece(added).kind == piece.kind and every id: PieceId {
    now = @piece(id)
    then = was.piece(id)
    id == nothing
      or id == added
      or (now.covers_same(then)
        and now.kind == then.kind
        and now.before == (if id == piece.after { added } else { then.before })
        and now.after == (if id == piece.before { added } else { then.after }))
  }
}

spec fn Piece.covers_same(self, other: Piece) -> Bool {
  @block == other.block and @offset == other.offset and @size == other.size
}

// Whether two pieces lie in the same place, between the same neighbors.
spec fn Piece.lies_like(self, other: Piece) -> Bool {
  @covers_same(other) and @before == other.before and @after == other.after
}

spec fn Packer.only_kind_changed(self, was: Packer, changed: PieceId, kind: Kind) -> Bool {
  @block_size == was.block_size
    and @pieces.size == was.pieces.size
    and @vacant == was.vacant
    and identical(@shared, was.shared)
    and @shared_blocks == was.shared_blocks
    and every id: PieceId {
      @piece(id).lies_like(was.piece(id))
        and @piece(id).kind == if id == changed { kind } else { was.piece(id).kind }
    }
}

proof fn gap_has_its_bit(packer: Packer, id: PieceId) {
  require packer.lists_are_valid(), packer.piece(id).kind is :gap
  decreases packer.listings.count - packer.piece(id).listed_at.count
  claim packer.gap_sizes.has(packer.piece(id).size)

  if packer.piece(id).previous_gap != nothing {
    gap_has_its_bit(packer, packer.piece(id).previous_gap)
  }
}

proof fn gaps_have_their_bits(packer: Packer) {
  require packer.lists_are_valid()
  claim every id: PieceId {
    if packer.piece(id).kind is :gap { packer.gap_sizes.has(packer.size_of(id)) }
  } by {
    gap_has_its_bit(packer, id)
  }
}

// A tail's size, with those of any gaps on either side of it.
pub spec fn Packer.span_of(self, tail: PieceId) -> Int {
  @free_in(@piece(tail).before) + @size_of(tail) + @free_in(@piece(tail).after)
}

spec fn Packer.free_in(self, id: PieceId) -> Int {
  if @piece(id).kind is :gap { @size_of(id) } else { 0 }
}

// Whether each gap that isn't beside this tail was already there.
spec fn Packer.has_no_new_gaps(self, was: Packer, beside: PieceId) -> Bool {
  every id: PieceId {
    if @piece(id).kind is :gap and not @is_beside(id, beside) { was.is_gap_of(id, @size_of(id)) }
  }
}

// The nearest tail on each side of this one, or `nothing`.
spec fn Packer.tail_before(self, tail: PieceId) -> PieceId {
  before = @piece(tail).before
  if @piece(before).kind is :gap { @piece(before).before } else { before }
}

spec fn Packer.tail_after(self, tail: PieceId) -> PieceId {
  after = @piece(tail).after
  if @piece(after).kind is :gap { @piece(after).after } else { after }
}

spec fn Packer.span_start(self, tail: PieceId) -> Int {
  @offset_of(tail) - @free_in(@piece(tail).before)
}

// A tail and its gaps reach, on each side, to another tail or to the end of the block.
proof fn span_meets_tails(packer: Packer, tail: PieceId) {
  spec left = packer.tail_before(tail)
  spec right = packer.tail_after(tail)
  spec start = packer.span_start(tail)
  spec end = start + packer.span_of(tail)

  require packer.is_valid(), packer.is_tail(tail)

  claim if left == nothing {
    start == 0
  } else {
    packer.are_neighbors(tail, left) and start == packer.offset_of(left) + packer.size_of(left)
  }

  claim if right == nothing {
    end == packer.block_size
  } else {
    packer.are_neighbors(tail, right) and end == packer.offset_of(right)
  }
}

proof fn alone_if_it_spans_the_block(packer: Packer, tail: PieceId) {
  require packer.is_valid(), packer.is_tail(tail)
  claim packer.has_neighbor(tail) == (packer.span_of(tail) != packer.block_size)
}

// Whether the only change is that a tail and the gaps beside it have become one gap.
spec fn Packer.has_merged(self, was: Packer, tail: PieceId) -> Bool {
  left = was.tail_before(tail)
  right = was.tail_after(tail)
  gap = @piece(tail)
  gap.kind is :gap
    and gap.block == was.block_of(tail)
    and gap.offset == was.span_start(tail)
    and gap.size == was.span_of(tail)
    and gap.before == left
    and gap.after == right
    and every id: PieceId {
      now = @piece(id)
      then = was.piece(id)
      is_merged =
        then.kind is :gap and (id == was.piece(tail).before or id == was.piece(tail).after)
      id == tail
        or if is_merged or then.kind is :unused {
          now.kind is :unused
        } else {
          now.covers_same(then)
            and now.kind == then.kind
            and now.before == (if id == right { tail } else { then.before })
            and now.after == (if id == left { tail } else { then.after })
        }
    }
}

proof fn merging_keeps_the_tiling(packer: Packer, was: Packer, tail: PieceId) {
  require was.is_valid(), was.is_tail(tail), was.span_of(tail) != was.block_size
  require packer.has_merged(was, tail),
    packer.block_size == was.block_size,
    identical(packer.shared, was.shared)
  claim packer.tiles_blocks(nothing, 0)

  span_meets_tails(was, tail)
  prove every id: PieceId {
    if id != tail and packer.is_live(id) and packer.block_of(id) == packer.block_of(tail) {
      was.end_of(id, nothing, 0) <= was.span_start(tail)
        or was.span_start(tail) + was.span_of(tail) <= was.offset_of(id)
    }
  }
}

// What the space relies on: each tail lies inside a shared block, and no two overlap.
pub spec fn Packer.tails_are_apart(self) -> Bool {
  (every id: PieceId {
    if @is_tail(id) {
      @is_shared(@block_of(id))
        and 0 < @size_of(id) < @block_size
        and @offset_of(id) + @size_of(id) <= @block_size
    }
  })
    and every a: PieceId {
      every b: PieceId {
        if a != b and @is_tail(a) and @is_tail(b) and @block_of(a) == @block_of(b) {
          @offset_of(a) + @size_of(a) <= @offset_of(b)
            or @offset_of(b) + @size_of(b) <= @offset_of(a)
        }
      }
    }
}

proof fn set_of_blocks_is_small(blocks: SpecSet<Block>) {
  claim blocks.size() <= disk.block_limit

  pigeonhole_in_range(blocks.keys(), block => Int(block), 0, disk.block_limit)
}
