// Lemmas about which file holds which space. None of this is compiled.

part of tails

// In any store, a block is in use just if some file has it to itself, or has its tail there. So a
// shared block is free as soon as its last tail has left, and no block is ever lost.
pub proof fn block_is_used_just_if_a_file_holds_it(store: Store, block: Block) {
  spec has_tail = any record in store.records {
    record.state is not :vacant
      and record.body.tail is some(tail)
      and store.space.packer.block_of(tail) == block
  }

  spec has_owner = any record in store.records {
    record.state is not :vacant and record.body.blocks.has(block)
  }

  claim store.space.disk.is_used(block) == (has_owner or has_tail)
  claim store.space.packer.is_shared(block) == has_tail
  claim not (has_owner and has_tail)
}

// A change to one file leaves the others alone, and loses no space.
proof fn one_file_changed(
  space: Space,
  records: [Record],
  was: Space,
  earlier: [Record],
  index: Int,
) {
  require 0 <= index < records.size, records.size == earlier.size
  require every i in 0..records.size { i == index or identical(records[i], earlier[i]) }
  require was.is_valid(), each_has_its_own(was, earlier), nothing_is_lost(was, earlier)
  require space.holds(records[index].body),
    space.spares_others(was, records[index].body, earlier[index].body)
  claim each_has_its_own(space, records)
  claim nothing_is_lost(space, records)
  claim every i in 0..records.size {
    if i != index {
      space.contents(records[i].body) == was.contents(earlier[i].body)
    }
  } by {
    other_file_is_spared(space, was, records[index].body, earlier[index].body, earlier[i].body)
  }

  prove identical(records, earlier.with_item_at(index, records[index]))
}
