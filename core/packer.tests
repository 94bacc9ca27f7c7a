fn Packer.add(edit self, size: Size) -> PieceId {
  @add_to_best_gap(size) else panic("no gap has {size} bytes")
}

test "a tail takes the smallest gap that it fits, and not the first" {
  var packer = Packer.new(100)
  for block, size in [50, 80, 70] { _ = packer.add_to_new_block(Block(block), size) }

  expect packer.add_to_best_gap(51) is none
  expect packer.place_of(packer.add(25)) == Place { block: 2, offset: 70 }
  expect packer.place_of(packer.add(20)) == Place { block: 1, offset: 80 }
  expect packer.place_of(packer.add(5)) == Place { block: 2, offset: 95 }
  expect packer.place_of(packer.add(1)) == Place { block: 0, offset: 50 }
}

test "gaps merge when the tail between them leaves" {
  var packer = Packer.new(100)
  _ = packer.add_to_new_block(7, 10)
  tails = [packer.add(20), packer.add(20), packer.add(20), packer.add(30)]
  expect packer.remove(tails[0]) is none and packer.remove(tails[2]) is none
  expect packer.add_to_best_gap(21) is none

  expect packer.remove(tails[1]) is none
  expect packer.place_of(packer.add(60)) == Place { block: 7, offset: 10 }
}

test "what a tail gives up joins the gap after it" {
  var packer = Packer.new(100)
  tail = packer.add_to_new_block(7, 60)
  packer.shrink(tail, 15)
  expect packer.place_of(packer.add(85)) == Place { block: 7, offset: 15 }
}

test "a block is given back by its last tail, in whatever order they leave" {
  order = each([0, 1, 2], [0, 2, 1], [1, 0, 2], [1, 2, 0], [2, 0, 1], [2, 1, 0])
  var packer = Packer.new(100)
  tails = [packer.add_to_new_block(7, 30), packer.add(30), packer.add(each(30, 40))]

  expect packer.remove(tails[order[0]]) is none and packer.remove(tails[order[1]]) is none
  expect packer.shared_blocks == 1
  expect packer.remove(tails[order[2]]) == 7
  expect packer.shared_blocks == 0 and packer.add_to_best_gap(1) is none
}

test "the largest block holds the largest tail and the smallest" {
  var packer = Packer.new(65_536)
  large = packer.add_to_new_block(0, 65_535)
  small = packer.add(1)
  expect packer.place_of(small) == Place { block: 0, offset: 65_535 }
  expect packer.remove(large) is none and packer.remove(small) == 0
}

test "a steady turnover of tails needs no more memory" {
  var packer = Packer.new(100)
  for size in 1..50 {
    first = packer.add_to_new_block(0, size)
    second = packer.add(size)
    _ = packer.remove(first)
    _ = packer.remove(second)
  }

  expect packer.pieces.size == 4
}

test "has_gap counts the space of a tail that's about to leave" {
  var packer = Packer.new(100)
  _ = packer.add_to_new_block(0, 60)
  tail = packer.add(30)
  expect packer.has_gap(10, without: none) and not packer.has_gap(11, without: none)
  expect packer.has_gap(40, without: tail) and not packer.has_gap(41, without: tail)
}

test "has_gap doesn't count the gaps of a block that's about to be freed" {
  var packer = Packer.new(100)
  first = packer.add_to_new_block(0, 40)
  tail = packer.add(20)
  has_other_block = each(false, true)
  if has_other_block { _ = packer.add_to_new_block(1, 60) }

  // This leaves 40 bytes on each side of the tail, listed ahead of the other block's 40.
  _ = packer.remove(first)
  if has_other_block { packer.relist(packer.pieces[tail].after) }
  expect packer.is_alone(tail) and packer.has_gap(40, without: tail) == has_other_block
}

fn Packer.relist(edit self, gap: PieceId) {
  @unlist_gap(gap)
  @list_gap(gap)
}
