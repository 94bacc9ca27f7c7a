fn at(block: Block, offset: Size = 0) -> Place { Place { block, offset } }

test "blocks are handed out until the limit, and reused once they're released" {
  var disk = Disk.new(8, 2)
  first = disk.allocate()
  second = disk.allocate()
  expect first != second and disk.used_blocks() == 2 and disk.free_blocks() == 0

  disk.release(first)
  expect disk.used_blocks() == 1 and disk.free_blocks() == 1
  expect disk.allocate() == first and disk.bytes.size == 16
}

test "the largest disk takes no memory until it's used" {
  var disk = Disk.new(1 << 16, block_limit)
  expect disk.bytes.is_empty() and disk.free_blocks() == block_limit
  _ = disk.allocate()
  expect disk.bytes.size == 1 << 16
}

test "a write changes only its own bytes" {
  var disk = Disk.new(4, 2)
  disk.write(at(disk.allocate()), "abcd")
  second = disk.allocate()
  disk.write(at(second), "efgh")
  disk.write(at(second, 1), "XY")
  expect disk.bytes == "abcdeXYh".bytes
}

test "bytes can be moved onto themselves in either direction" {
  var disk = Disk.new(8, 1)
  disk.write(at(disk.allocate()), "abcdefgh")
  disk.move(at(0), at(0, 2), 5)
  expect disk.bytes == "ababcdeh".bytes
  disk.move(at(0, 2), at(0, 1), 5)
  expect disk.bytes == "aabcdeeh".bytes
}
