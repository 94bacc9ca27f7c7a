// FORMAT.md, as constants for the code, and as the terms that saving and loading are proved by.

part of tails

const signature = "TAILSIMG"
const version = 1
const header_size = 32

// The bytes that FORMAT.md gives for a store, with its files in this order.
spec fn Store.image_bytes(self, order: [Size]) -> [u8] {
  start = start_bytes()
  header = @header_bytes()
  slots = @slots.flat_map(slot_bytes)
  files = @files_bytes(order)
  sealed([], start)
    + sealed(start, header)
    + sealed(start + header, slots)
    + sealed(start + header + slots, files)
}

spec fn start_bytes() -> [u8] { signature.bytes + number_bytes(version) }

spec fn Store.header_bytes(self) -> [u8] {
  opaque

  claim result.size == header_size

  number_bytes(@space.disk.block_size)
    + number_bytes(@space.record_capacity)
    + number_bytes(@space.disk.max_blocks)
    + number_bytes(@slots.size)
}

spec fn slot_bytes(slot: Slot) -> List<u8> {
  number_bytes(slot.generation) + [u8(slot.state is not :vacant)]
}

spec fn Store.files_bytes(self, order: [Size]) -> [u8] {
  order.flat_map(index => @file_bytes(index))
}

spec fn Store.file_bytes(self, index: Size) -> List<u8> {
  slot = @slots.get(index) else return []
  number_bytes(index) + number_bytes(slot.body.size) + @space.contents(slot.body)
}

// Whether this lists each file's slot once, in the order of their tails.
spec fn Store.is_saving_order(self, order: [Size]) -> Bool {
  is_permutation(order, range_list(0, @slots.size).filter(index => @has_file_in(index)))
    and every j in 0..order.size {
      every i in 0..j { @tail_address(order[i]) <= @tail_address(order[j]) }
    }
}

spec fn Store.has_file_in(self, index: Int) -> Bool {
  @slots.get(index) is some(slot) and slot.state is not :vacant
}
