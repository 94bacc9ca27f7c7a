// Why the gaps that the packer lists are just the room that its tails leave. None of this is
// compiled.

part of packer

// Whether a gap would fit `size` bytes once the tail `without`, if any, had been removed.
spec fn Packer.would_fit(self, size: Int, without: PieceId) -> Bool {
  if without == nothing {
    return any id: PieceId { @fits(id, size) }
  }

  if @has_neighbor(without) {
    return @span_of(without) >= size or any id: PieceId { @fits(id, size) }
  }

  any id: PieceId { @fits(id, size) and @block_of(id) != @block_of(without) }
}

proof fn room_is_in_a_gap(packer: Packer, size: Int, without: PieceId) {
  require packer.is_valid(), size > 0, without == nothing or packer.is_tail(without)
  claim packer.has_room(size, without) == packer.would_fit(size, without)

  prove if packer.has_room(size, without) { packer.would_fit(size, without) } by {
    prove every tail: PieceId {
      every offset: u16 {
        if tail != without
            and packer.is_tail(tail)
            and packer.is_free(packer.block_of(tail), offset, size, without) {
          packer.would_fit(size, without)
        }
      }
    } by {
      free_bytes_are_in_a_gap(packer, tail, offset, size, without)
    }
  }

  prove every id: PieceId {
    if packer.fits(id, size)
        and (without == nothing
          or packer.has_neighbor(without)
          or packer.block_of(id) != packer.block_of(without)) {
      packer.has_room(size, without)
    }
  } by {
    gap_is_room(packer, id, size, without)
  }

  if without != nothing and packer.has_neighbor(without) and packer.span_of(without) >= size {
    span_is_room(packer, size, without)
  }
}

proof fn gap_is_room(packer: Packer, gap: PieceId, size: Int, without: PieceId) {
  require packer.is_valid(), packer.fits(gap, size)
  require without == nothing
    or packer.has_neighbor(without)
    or packer.block_of(gap) != packer.block_of(without)
  claim packer.has_room(size, without)

  prove packer.is_free(packer.block_of(gap), packer.piece(gap).offset, size, without)
}

proof fn span_is_room(packer: Packer, size: Int, tail: PieceId) {
  require packer.is_valid(),
    packer.is_tail(tail),
    packer.has_neighbor(tail),
    packer.span_of(tail) >= size
  claim packer.has_room(size, tail)

  free_bytes_are_room(packer, packer.block_of(tail), u16(packer.span_start(tail)), size, tail)
}

// A tail that's lifted out either frees its block, or leaves a gap that it fits.
pub proof fn tail_leaves_room_for_itself(packer: Packer, tail: PieceId) {
  require packer.is_valid(), packer.is_tail(tail)
  claim if packer.has_neighbor(tail) { packer.has_room(packer.size_of(tail), tail) }

  if packer.has_neighbor(tail) { span_is_room(packer, packer.size_of(tail), tail) }
}

pub proof fn free_bytes_are_room(
  packer: Packer,
  block: Block,
  offset: u16,
  size: Int,
  without: PieceId,
) {
  require packer.is_free(block, offset, size, without)
  require any tail: PieceId {
    tail != without and packer.is_tail(tail) and packer.block_of(tail) == block
  }

  claim packer.has_room(size, without)
}

proof fn free_bytes_are_in_a_gap(
  packer: Packer,
  tail: PieceId,
  offset: Int,
  size: Int,
  without: PieceId,
) {
  require packer.is_valid(), size > 0, without == nothing or packer.is_tail(without)
  require tail != without, packer.is_tail(tail)
  require offset >= 0, packer.is_free(packer.block_of(tail), offset, size, without)
  claim packer.would_fit(size, without)

  first = packer.piece_at(tail, offset)
  if without != nothing and (first == without or packer.piece(first).after == without) {
    span_meets_tails(packer, without)
  }
}

// The piece that covers an offset, found by following the links from any piece in its block.
spec fn Packer.piece_at(self, id: PieceId, offset: Int) -> PieceId {
  require @tiles_blocks(nothing, 0), @is_live(id), 0 <= offset < @block_size
  decreases max(max(@offset_of(id) - offset, offset + 1 - @end_of(id, nothing, 0)), 0)
  claim @is_live(result) and @block_of(result) == @block_of(id)
  claim @offset_of(result) <= offset < @end_of(result, nothing, 0)

  if offset < @offset_of(id) { return @piece_at(@piece(id).before, offset) }
  if offset >= @end_of(id, nothing, 0) { return @piece_at(@piece(id).after, offset) }
  id
}

// Removing a tail leaves just the room that was counted without it.
pub proof fn room_goes_by_tails(packer: Packer, was: Packer, gone: PieceId, size: Int) {
  require packer.block_size == was.block_size, packer.has_same_tails(was, except: gone)
  require not packer.is_tail(gone), not packer.is_tail(nothing)
  claim packer.has_room(size, nothing) == was.has_room(size, gone)
}

// Whether a tail is at the start of its block, or straight after another tail.
pub spec fn Packer.leaves_no_gap_before(self, tail: PieceId) -> Bool {
  @offset_of(tail) == 0 or any id: PieceId {
    @are_neighbors(tail, id) and @offset_of(id) + @size_of(id) == @offset_of(tail)
  }
}

// What best fit means in terms of the tails alone.
pub proof fn best_fit_goes_by_tails(packer: Packer, was: Packer, tail: PieceId) {
  spec size = packer.size_of(tail)

  require packer.is_valid(), was.is_valid(), packer.block_size == was.block_size
  require packer.has_added(was, tail, size), packer.is_best_fit(tail)

  claim packer.has_neighbor(tail) == was.has_room(size, nothing)
  claim packer.leaves_no_gap_before(tail)

  room_goes_by_tails(was, packer, tail, size)
  room_is_in_a_gap(packer, size, tail)
  alone_if_it_spans_the_block(packer, tail)
  span_meets_tails(packer, tail)
}

// Adding a tail, if any, only shares one more block if it has no neighbor.
pub proof fn shared_blocks_go_by_tails(packer: Packer, was: Packer, tail: PieceId) {
  spec is_alone = packer.is_tail(tail) and not packer.has_neighbor(tail)
  spec expected = if is_alone { was.shared.with_key(packer.block_of(tail)) } else { was.shared }

  require packer.is_valid(), was.is_valid()
  require packer.has_same_tails(was, except: tail), not was.is_tail(tail)

  claim packer.shared_blocks == was.shared_blocks + Int(is_alone)

  prove every block: Block { packer.is_shared(block) == expected.has(block) }
  pigeonhole(packer.shared.keys(), block => block, expected.keys())
  pigeonhole(expected.keys(), block => block, packer.shared.keys())
}

// A tail that's put at the start of a gap takes no more than its size out of any run of free bytes.
pub proof fn room_is_left(packer: Packer, was: Packer, tail: PieceId, room: Int) {
  spec size = packer.size_of(tail)

  require packer.is_valid(), was.is_valid(), packer.block_size == was.block_size
  require packer.has_added(was, tail, size), packer.leaves_no_gap_before(tail), room > 0
  require was.has_room(size + room, nothing)
    or (not packer.has_neighbor(tail) and size + room <= packer.block_size)

  claim packer.has_room(room, nothing)

  if was.has_room(size + room, nothing) {
    room_is_in_a_gap(was, size + room, nothing)
    prove every gap: PieceId {
      if was.fits(gap, size + room) { packer.has_room(room, nothing) }
    } by {
      prove was.is_free(was.block_of(gap), was.offset_of(gap), size + room, nothing)
      free_bytes_are_room(packer, was.block_of(gap), u16(was.offset_of(gap) + size), room, nothing)
    }
  }
}

pub proof fn less_room_is_room(packer: Packer, size: Int, room: Int) {
  require packer.is_valid(), 0 < size <= room
  claim if packer.has_room(room, nothing) { packer.has_room(size, nothing) }
}

spec fn Packer.is_gap_of(self, id: PieceId, size: Int) -> Bool {
  @piece(id).kind is :gap and @size_of(id) == size
}

// A gap in the list for this size, counting from 0, or `nothing` past its end.
spec fn Packer.nth_gap(self, size: Int, n: Int) -> PieceId {
  if n <= 0 { return @first_gap.get(size) else nothing }
  previous = @nth_gap(size, n - 1)
  if previous == nothing { nothing } else { @piece(previous).next_gap }
}

// Either a gap is one of the first two in its list, or the list has a third.
proof fn gap_is_reached(packer: Packer, id: PieceId, size: Int) {
  require packer.lists_are_valid(), packer.is_gap_of(id, size)
  decreases packer.listings.count - packer.piece(id).listed_at.count
  claim id == packer.nth_gap(size, 0)
    or id == packer.nth_gap(size, 1)
    or packer.nth_gap(size, 2) != nothing

  if packer.piece(id).previous_gap != nothing {
    gap_is_reached(packer, packer.piece(id).previous_gap, size)
  }
}

proof fn three_gaps_are_enough(packer: Packer, size: Int, tail: PieceId) {
  spec block = packer.block_of(tail)
  spec first = packer.nth_gap(size, 0)
  spec second = packer.nth_gap(size, 1)
  spec third = packer.nth_gap(size, 2)

  require packer.is_valid(), packer.is_tail(tail), not packer.has_neighbor(tail)

  claim if third == nothing {
    every id: PieceId {
      if packer.is_gap_of(id, size) { id == first or id == second }
    }
  } else {
    packer.block_of(first) != block
      or packer.block_of(second) != block
      or packer.block_of(third) != block
  }

  if third == nothing {
    prove every id: PieceId {
      if packer.is_gap_of(id, size) { id == first or id == second }
    } by {
      gap_is_reached(packer, id, size)
    }
  } else {
    // These are three different gaps, and the tail has only two sides.
    prove first != second and second != third and first != third
  }
}
