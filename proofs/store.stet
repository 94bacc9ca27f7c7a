// Why a change to one file leaves the others alone. None of this is compiled.

part of tails

proof fn one_file_changed(space: Space, slots: [Slot], was: Space, earlier: [Slot], index: Int) {
  require 0 <= index < slots.size, slots.size == earlier.size
  require every i in 0..slots.size { i == index or identical(slots[i], earlier[i]) }
  require was.is_valid(), each_has_its_own(was, earlier), nothing_is_lost(was, earlier)
  require space.holds(slots[index].record),
    space.spares_others(was, slots[index].record, earlier[index].record)
  claim each_has_its_own(space, slots)
  claim nothing_is_lost(space, slots)
  claim every i in 0..slots.size {
    if i != index {
      space.contents(slots[i].record) == was.contents(earlier[i].record)
    }
  } by {
    other_file_is_spared(space, was, slots[index].record, earlier[index].record, earlier[i].record)
  }

  prove identical(slots, earlier.with_item_at(index, slots[index]))
}
