// FORMAT.md, as constants for the code, and as the terms that saving and loading are proved by.

part of tails

const signature = "TAILSIMG"
const version = 1
const header_size = 32

// The bytes that FORMAT.md gives for a store, with its files in this order.
spec fn Store.image_bytes(self, order: [Size]) -> [u8] {
  start = start_bytes()
  header = @header_bytes()
  records = @records.flat_map(record_bytes)
  files = @files_bytes(order)
  sealed([], start)
    + sealed(start, header)
    + sealed(start + header, records)
    + sealed(start + header + records, files)
}

spec fn start_bytes() -> [u8] { signature.bytes + number_bytes(version) }

spec fn Store.header_bytes(self) -> [u8] {
  opaque

  claim result.size == header_size

  number_bytes(@space.disk.block_size)
    + number_bytes(@space.record_capacity)
    + number_bytes(@space.disk.max_blocks)
    + number_bytes(@records.size)
}

spec fn record_bytes(record: Record) -> List<u8> {
  number_bytes(record.generation) + [u8(record.state is not :vacant)]
}

spec fn Store.files_bytes(self, order: [Size]) -> [u8] {
  order.flat_map(index => @file_bytes(index))
}

spec fn Store.file_bytes(self, index: Size) -> List<u8> {
  record = @records.get(index) else return []
  number_bytes(index) + number_bytes(record.body.size) + @space.contents(record.body)
}

// Whether this lists each file's record once, in the order of their tails.
spec fn Store.is_saving_order(self, order: [Size]) -> Bool {
  is_permutation(order, range_list(0, @records.size).filter(index => @has_file_in(index)))
    and every j in 0..order.size {
      every i in 0..j { @tail_address(order[i]) <= @tail_address(order[j]) }
    }
}

spec fn Store.has_file_in(self, index: Int) -> Bool {
  @records.get(index) is some(record) and record.state is not :vacant
}
