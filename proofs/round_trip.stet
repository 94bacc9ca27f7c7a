// Why a saved store loads, with the same files, in no more blocks. None of this is compiled.
//
// The image lists the tails of each shared block together, in the order of their offsets. Once one
// of them has started a new block, what's left of that block is at least what followed it in the
// old one, so the rest of them fit. `is_within_blocks` says that, and is kept from one file to the
// next.

part of tails

// The tail that a file had, or `nothing` if it had none or `at` is out of range.
spec fn Original.tail(self, at: Int) -> PieceId {
  index = @order.get(at) else return nothing
  record = @store.records.get(index) else return nothing
  record.body.tail else nothing
}

// Whether this file's tail was in the same block as the one before's.
spec fn Original.continues_block(self, at: Int) -> Bool {
  @tail(at) != nothing
    and @tail(at - 1) != nothing
    and @store.space.packer.block_of(@tail(at)) == @store.space.packer.block_of(@tail(at - 1))
}

spec fn Original.starts_block(self, at: Int) -> Bool {
  @tail(at) != nothing and not @continues_block(at)
}

// How many bytes of its block there were from the start of this file's tail on.
spec fn Original.rest_of_block(self, at: Int) -> Int {
  @store.space.disk.block_size - @store.space.packer.offset_of(@tail(at))
}

spec fn Store.own_blocks_of(self, index: Int) -> Int {
  if @records.get(index) is some(record) { record.body.blocks.size } else { 0 }
}

// How many blocks the first `count` files had a part of.
spec fn Original.blocks_held(self, count: Int) -> Int {
  opaque

  @order.first_items(max(count, 0)).sum(index => @store.own_blocks_of(index))
    + range_list(0, count).count(at => @starts_block(at))
}

// Whether the first `count` files take no more blocks than they did. If the next one's tail shared
// a block with theirs, either there's a block to spare, or the rest of that block's tails fit in a
// gap.
spec fn Store.is_within_blocks(self, original: Original, count: Int) -> Bool {
  spare = original.blocks_held(count) - @space.disk.used_blocks()
  spare >= 0
    and if spare == 0 and original.continues_block(count) {
      @space.packer.has_room(original.rest_of_block(count), nothing)
    }
}

proof fn order_lists_each_file(original: Original) {
  require original.is_valid()
  claim original.lists_each_file()
}

proof fn tails_are_in_order(original: Original, first: Int, second: Int) {
  spec map = original.store.space.packer
  spec a = original.tail(first)
  spec b = original.tail(second)

  require original.is_valid(), 0 <= first < second < original.order.size, a != nothing

  claim b != nothing and map.is_tail(a) and map.is_tail(b) and map.block_of(a) <= map.block_of(b)
  claim if map.block_of(a) == map.block_of(b) {
    map.offset_of(a) + map.size_of(a) <= map.offset_of(b)
  }

  order_lists_each_file(original)
  prove original.store.tail_address(original.order[first])
    <= original.store.tail_address(original.order[second])
}

proof fn one_more_file_holds_its_blocks(original: Original, at: Int) {
  require 0 <= at < original.order.size
  claim original.blocks_held(at + 1)
    == original.blocks_held(at)
      + original.store.own_blocks_of(original.order[at])
      + Int(original.starts_block(at))
}

// The files' own blocks are all different, and so are the shared blocks that their tails start.
proof fn blocks_held_are_in_use(original: Original, count: Int) {
  spec store = original.store
  spec size = original.order.size

  require original.is_valid(), 0 <= count <= size
  decreases size - count

  claim original.blocks_held(count) <= store.space.disk.used_blocks()

  if count < size {
    blocks_held_are_in_use(original, count + 1)
  } else {
    own_blocks_add_up(original)
    each_block_is_started_once(original)
  }
}

proof fn own_blocks_add_up(original: Original) {
  spec store = original.store
  spec indexes = range_list(0, store.records.size)

  require original.is_valid()

  claim original.order.sum(index => store.own_blocks_of(index)) == store.space.own_blocks()

  permutation_sum(
    original.order,
    indexes.filter(index => store.has_file_in(index)),
    index => store.own_blocks_of(index),
  )
  prove original.order.sum(index => store.own_blocks_of(index))
    == indexes.filter(index => store.has_file_in(index)).sum(index => store.own_blocks_of(index))
  prove indexes.filter(index => store.has_file_in(index)).sum(index => store.own_blocks_of(index))
    == indexes.sum(index => store.own_blocks_of(index))
  prove indexes.sum(index => store.own_blocks_of(index))
    == store.records.sum(record => record.body.blocks.size)
}

proof fn each_block_is_started_once(original: Original) {
  spec map = original.store.space.packer
  spec starts = range_list(0, original.order.size).filter(at => original.starts_block(at))

  require original.is_valid()

  claim starts.size <= map.shared_blocks

  order_lists_each_file(original)
  prove every second in 0..original.order.size {
    every first in 0..second {
      if original.starts_block(first) and original.starts_block(second) {
        map.block_of(original.tail(first)) != map.block_of(original.tail(second))
      }
    }
  } by {
    if original.starts_block(first) {
      if first < second - 1 { tails_are_in_order(original, first, second - 1) }
      tails_are_in_order(original, second - 1, second)
    }
  }

  pigeonhole(starts, at => map.block_of(original.tail(at)), map.shared.keys())
}

proof fn next_file_fits(store: Store, original: Original, at: Int) {
  require original.is_valid(), original.lists_each_file(), 0 <= at < original.order.size
  require store.space.has_same_layout(original.store.space), store.is_within_blocks(original, at)
  claim store.space.has_room_for(none, original.body(at).size)

  one_more_file_holds_its_blocks(original, at)
  blocks_held_are_in_use(original, at + 1)
  if original.continues_block(at) {
    packer.less_room_is_room(
      store.space.packer,
      original.body(at).size % store.space.disk.block_size,
      original.rest_of_block(at),
    )
  }
}

// A file takes no more full blocks than it had. If its tail had a block to itself, that pays for a
// new shared one, and otherwise it uses the room or the block that its group has left.
proof fn filling_stays_within_blocks(store: Store, was: Store, original: Original, at: Int) {
  require original.is_valid(), original.lists_each_file(), 0 <= at < original.order.size
  require was.space.has_same_layout(original.store.space), was.is_within_blocks(original, at)
  require store.has_filled(was, original.order[at])
  require store.records[original.order[at]].body.size == original.body(at).size
  claim store.is_within_blocks(original, at + 1)

  body = store.records[original.order[at]].body
  saved = original.body(at)
  one_more_file_holds_its_blocks(original, at)
  prove original.store.space.holds(saved) and store.space.holds(body)
  prove body.blocks.size <= saved.blocks.size
  if original.continues_block(at + 1) { tails_are_in_order(original, at, at + 1) }
  if body.tail is some(tail) {
    size = store.space.packer.size_of(tail)
    prove size == saved.size % store.space.disk.block_size
    prove saved.tail is not none or body.blocks.size < saved.blocks.size
    packer.best_fit_goes_by_tails(store.space.packer, was.space.packer, tail)
    packer.shared_blocks_go_by_tails(store.space.packer, was.space.packer, tail)
    if original.continues_block(at) {
      packer.less_room_is_room(was.space.packer, size, original.rest_of_block(at))
    }

    if original.continues_block(at + 1) {
      room = original.rest_of_block(at + 1)
      packer.less_room_is_room(was.space.packer, size + room, original.rest_of_block(at))
      if was.space.packer.has_room(size + room, nothing)
          or not store.space.packer.has_neighbor(tail) {
        packer.room_is_left(store.space.packer, was.space.packer, tail, room)
      }
    }
  } else {
    space.own_blocks_are_still_room(
      store.space,
      was.space,
      body,
      was.records[original.order[at]].body,
    )
    if original.continues_block(at + 1) {
      packer.less_room_is_room(
        was.space.packer,
        original.rest_of_block(at + 1),
        original.rest_of_block(at),
      )
    }
  }
}

proof fn nothing_is_loaded_at_first(store: Store, original: Original) {
  require original.is_valid(), store.has_records_of(original.store), store.is_blank()
  claim store.has_loaded(original, 0)
  claim store.records.count(record => record.state is :open) == original.order.size

  order_lists_each_file(original)
}

proof fn next_file_can_be_loaded(store: Store, original: Original, at: Int) {
  require original.is_valid(), store.has_loaded(original, at), at < original.order.size
  claim 0 <= at and original.lists_each_file() and store.records.size == original.store.records.size
  claim store.records[original.order[at]].state is :open
  claim store.space.has_room_for(none, original.body(at).size)

  next_file_fits(store, original, at)
}

proof fn one_more_file_is_loaded(store: Store, was: Store, original: Original, at: Int) {
  require original.is_valid(), original.lists_each_file(), 0 <= at < original.order.size
  require was.has_loaded(original, at), store.has_filled(was, original.order[at])
  require store.space.contents(store.records[original.order[at]].body)
    == original.store.space.contents(original.body(at))
  claim store.has_loaded(original, at + 1)

  filling_stays_within_blocks(store, was, original, at)
  one_file_changed(store.space, store.records, was.space, was.records, original.order[at])
}

proof fn all_files_make_a_copy(store: Store, original: Original) {
  require original.is_valid(), store.has_loaded(original, original.order.size)
  claim store.is_copy_of(original.store)

  blocks_held_are_in_use(original, original.order.size)
}

// Partway through the files, the next one's bytes come next.
proof fn next_file_is_there(image: Reader, was: Reader, original: Original, at: Int) {
  spec store = original.store
  spec order = original.order

  require 0 <= at < order.size, was.is_at_part(store.files_bytes(order))
  require image.has_read(was, store.files_bytes(order[..at]))

  claim image.is_at(store.file_bytes(order[at]))
  claim store.files_bytes(order[..at + 1])
    == store.files_bytes(order[..at]) + store.file_bytes(order[at])

  prove store.files_bytes(order)
    == store.files_bytes(order[..at + 1]) + store.files_bytes(order[at + 1..])
}

proof fn next_record_is_there(image: Reader, was: Reader, at: Size) {
  claim every saved: Store {
    if at < saved.records.size
        and was.is_at_part(saved.records.flat_map(record_bytes))
        and image.has_read(was, saved.records[..at].flat_map(record_bytes)) {
      image.is_at(record_bytes(saved.records[at]))
    }
  } by {
    prove saved.records.flat_map(record_bytes)
      == saved.records[..at].flat_map(record_bytes)
        + record_bytes(saved.records[at])
        + saved.records[at + 1..].flat_map(record_bytes)
  }
}

// A file that fits as a whole also fits a block at a time.
proof fn next_block_fits(store: Store, was: Store, file: FileId, size: Size, left: Int) {
  spec block_size = store.space.disk.block_size

  require store.changes_only(was, file.record), was.records[file.record].body.is_empty()
  require was.space.has_room_for(none, size), 0 < left <= size, (size - left) % block_size == 0
  require store.records[file.record].body.size == size - left

  claim store.can_grow(file, min(left, block_size))

  body = store.records[file.record].body
  prove store.space.holds(body)
  space.own_blocks_are_still_room(store.space, was.space, body, was.records[file.record].body)
}
