// Why loading packs a store tightly. None of this is compiled.

part of tails

// A tail only starts a block if it wouldn't fit in any other, and blocks never get emptier.
proof fn filling_keeps_it_tight(store: Store, was: Store, index: Size) {
  require store.has_filled(was, index), was.is_tight_with_gaps_at_ends()
  claim store.is_tight_with_gaps_at_ends()

  prove every block: Block {
    was.tail_bytes_in(block) >= 0
      and store.tail_bytes_in(block)
        == was.tail_bytes_in(block) + store.tail_bytes_of(store.records[index], block)
  } by {
    filling_adds_its_tail(store, was, index, block)
  }

  if store.records[index].body.tail is some(tail) {
    size = store.space.packer.size_of(tail)
    packer.best_fit_goes_by_tails(store.space.packer, was.space.packer, tail)
    prove every block: Block {
      if was.space.packer.is_shared(block) and not was.space.packer.has_room(size, nothing) {
        was.tail_bytes_in(block) + size > was.space.disk.block_size
      }
    } by {
      end_of_block_is_room(was, block, size)
    }
  }
}

proof fn filling_adds_its_tail(store: Store, was: Store, index: Size, block: Block) {
  require store.has_filled(was, index)
  claim was.tail_bytes_in(block) >= 0
  claim store.tail_bytes_in(block)
    == was.tail_bytes_in(block) + store.tail_bytes_of(store.records[index], block)

  sum_same(
    was.records,
    record => was.tail_bytes_of(record, block),
    record => store.tail_bytes_of(record, block),
  )
  prove identical(store.records, was.records.with_item_at(index, store.records[index]))
}

proof fn end_of_block_is_room(store: Store, block: Block, size: Int) {
  require store.is_tight_with_gaps_at_ends(), store.space.packer.is_shared(block), size > 0
  claim if store.tail_bytes_in(block) + size <= store.space.disk.block_size {
    store.space.packer.has_room(size, nothing)
  }

  if store.tail_bytes_in(block) + size <= store.space.disk.block_size {
    packer.free_bytes_are_room(
      store.space.packer,
      block,
      u16(store.tail_bytes_in(block)),
      size,
      nothing,
    )
  }
}
