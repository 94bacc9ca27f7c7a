fn small_store(max_blocks: BlockCount = 100) -> Store {
  Store.new(Layout { block_size: 16, record_capacity: 4, max_blocks })
}

fn Store.text(self, file: FileId) -> Text { @read(file).utf8_lossy() }

fn packed(block: u32, offset: Size) -> Form { :packed(Place { block, offset }) }

test "files that grow in turns each read back their own bytes" {
  var store = small_store()
  first = store.create()
  second = store.create()
  for _ in 0..3 {
    store.append(first, "abcdefghij")
    store.append(second, "0123456")
  }

  expect store.text(first) == "abcdefghij".repeat(3) and store.text(second) == "0123456".repeat(3)
  expect store.files() == [first, second]
}

test "read_at copies any part of a file, and stops at its end" {
  contents = "the quick brown fox jumps over the dog"
  var store = small_store()
  file = store.create()
  store.append(file, contents)

  for offset in 0..=40 {
    for size in 0..=40 {
      var buffer = List.filled(size, u8('.'))
      wanted = contents[min(offset, contents.size)..min(offset + size, contents.size)]
      expect store.read_at(file, offset, edit buffer) == wanted.size
      expect buffer.utf8_lossy() == wanted.pad_end(size, '.')
    }
  }
}

test "a removed file's id doesn't find the file that takes its place" {
  var store = small_store()
  gone = store.create()
  store.append(gone, "old")
  store.remove(gone)
  fresh = store.create()

  expect fresh.record == gone.record and store.text(fresh) == ""
  expect store.has(fresh) and not store.has(gone) and store.files() == [fresh]
  expect store.read(gone) fails :missing
  expect store.append(gone, "x") fails :missing
  expect store.remove(gone) fails :missing
}

test "a record that has run out of ids isn't used again" {
  var store = small_store()
  store.remove(store.create())
  store.records[0].generation = (1 << 56) - 1
  last = store.add("last")
  store.remove(last)
  fresh = store.add("new")

  expect last.record == 0 and fresh.record == 1
  expect not store.has(last) and store.files() == [fresh]
}

test "an append that doesn't fit adds nothing, and fits once space is freed" {
  var store = small_store(2)
  other = store.create()
  store.append(other, "o".repeat(16))
  file = store.create()
  store.append(file, "a".repeat(10))

  expect store.append(file, "b".repeat(7)) fails :full
  expect store.text(file) == "a".repeat(10)

  store.remove(other)
  store.append(file, "b".repeat(7))
  expect store.text(file) == "a".repeat(10) + "b".repeat(7)
}

test "a file stays in its record until it outgrows it" {
  var store = small_store()
  file = store.create()
  store.append(file, "abcd")
  expect store.info(file).form == :in_record and store.used_blocks() == 0

  store.append(file, "e")
  expect store.info(file).form == :in_blocks and store.text(file) == "abcde"
}

test "a file that was cut down goes back into its record when it's closed" {
  size = each(0..=4)
  var store = small_store()
  file = store.create()
  store.append(file, "abcdefghij".repeat(5))
  store.truncate(file, size)
  store.close(file)

  expect store.info(file) == FileInfo { size, is_open: false, form: :in_record, own_blocks: 0 }
  expect store.text(file) == "abcd"[..size] and store.used_blocks() == 0
}

test "a store with no blocks still holds tiny files" {
  var store = small_store(0)
  file = store.create()
  store.append(file, "abcd")
  expect store.append(file, "e") fails :full
  expect store.text(file) == "abcd"
}

test "only an open file can be changed, and truncating never makes it longer" {
  var store = small_store()
  file = store.create()
  store.append(file, "abc")
  expect store.open(file) fails :already_open
  expect store.truncate(file, 4) fails :past_end

  store.close(file)
  expect store.append(file, "d") fails :not_open
  expect store.truncate(file, 0) fails :not_open
  expect store.close(file) fails :not_open
  expect store.text(file) == "abc"

  store.open(file)
  store.append(file, "d")
  expect store.text(file) == "abcd"
}

test "closed files share a block for their tails" {
  var store = small_store()
  short = store.add("a".repeat(6))
  long = store.add("b".repeat(16) + "c".repeat(10))
  exact = store.add("d".repeat(32))

  expect store.info(short).form == packed(0, 0) and store.info(short).own_blocks == 0
  expect store.info(long).form == packed(0, 6) and store.info(long).own_blocks == 1
  expect store.info(exact).form == :in_blocks and store.used_blocks() == 4
  expect store.text(long) == "b".repeat(16) + "c".repeat(10)
}

test "a tail that grows or shrinks between two others leaves them alone" {
  var store = small_store()
  left = store.add("LLLLL")
  middle = store.add("mmmmmm")
  right = store.add("RRRRR")

  kept = each(0..=6)
  added = "x".repeat(each(0..=34))
  store.open(middle)
  store.truncate(middle, kept)
  store.append(middle, added)
  store.close(middle)

  expect store.text(middle) == "m".repeat(kept) + added
  expect store.text(left) == "LLLLL" and store.info(left).form == packed(0, 0)
  expect store.text(right) == "RRRRR" and store.info(right).form == packed(0, 11)
}

type Exit = removed | emptied | moved_into_record | grown_to_a_block

test "a shared block is freed when its last tail leaves, whichever way it goes" {
  var store = small_store()
  first = store.add("aaaaaa")
  last = store.add("bbbbbb")
  store.remove(first)
  expect store.used_blocks() == 1

  store.open(last)
  exit = each(Exit.all)
  match exit {
    :removed => store.remove(last)
    :emptied => store.truncate(last, 0)
    :moved_into_record => {
      store.truncate(last, 4)
      store.close(last)
    }
    :grown_to_a_block => store.append(last, "b".repeat(10))
  }

  expect store.space.packer.shared_blocks == 0
  expect store.used_blocks() == if exit is :grown_to_a_block { 1 } else { 0 }
}

test "a full store still lets a file be truncated and closed" {
  var store = small_store(2)
  file = store.create()
  store.append(file, "0123456789abcdef".repeat(2))
  store.truncate(file, 19)
  store.close(file)
  expect store.text(file) == "0123456789abcdef012" and store.info(file).form == packed(1, 0)
}

test "the report sets the space used beside plain rounding" {
  var store = Store.new()
  for size in [0, 100, 1000, 4096, 6000] { _ = store.add("x".repeat(size)) }
  store.remove(store.add("x".repeat(9000)))

  expect store.report().saved_bytes() == 5 * 4096 - (3 * 4096 + 5 * 128)
  expect "{store.report()}" == """
    5 files, 2 in their records and 2 with packed tails
    contents        11,196 bytes
    space used      12,928 bytes in 3 blocks (1 shared) and 5 records
    plain rounding  20,480 bytes in 5 blocks, 1.58 times as much
    """
}

test "an empty store's report has no ratio" {
  expect "{Store.new().report()}".ends_with("plain rounding  0 bytes in 0 blocks")
}

test "the report admits it when records cost more than packing saves" {
  var store = Store.new()
  _ = store.add("x".repeat(4096))
  expect store.report().saved_bytes() == -128
}

test "plain rounding takes far more space for small files" {
  var store = Store.new()
  for size in 1..=600 { _ = store.add("x".repeat(size)) }
  expect store.report().rounded_bytes() > 9 * store.report().used_bytes()
}

test "with no free block, a file grows in a gap until that's full too" {
  var store = small_store(1)
  neighbor = store.add("NNNNNN")
  file = store.create()
  for _ in 0..10 { store.append(file, "f") }

  expect store.append(file, "f") fails :full
  expect store.text(file) == "f".repeat(10) and store.info(file).form == packed(0, 6)
  expect store.text(neighbor) == "NNNNNN"
}

test "a tail that's alone can grow into its block, though no other is free" {
  var store = small_store(1)
  first = store.add("aaaaaa")
  file = store.add("bcdefghi")
  store.remove(first)
  store.open(file)

  expect store.append(file, "jklmnopqr") fails :full
  store.append(file, "jklmnopq")
  expect store.text(file) == "bcdefghijklmnopq"
}

test "a file that doesn't fit isn't added, and a smaller one still is" {
  var store = small_store(1)
  first = store.add("a".repeat(10))
  expect store.add("b".repeat(7)) fails :full
  expect store.files() == [first]
  expect store.info(store.add("b".repeat(6))).form == packed(0, 10)
}

test "a file that fits in its record can grow, though its tail is hemmed in and the store is full" {
  var store = small_store(1)
  file = store.add("abcdef")
  store.open(file)
  store.truncate(file, 2)
  neighbor = store.add("N".repeat(14))

  expect store.append(file, "xyz") fails :full
  store.append(file, "xy")
  expect store.text(file) == "abxy" and store.info(file).form == :in_record
  expect store.text(neighbor) == "N".repeat(14)
}

test "each refusal says what was wrong" {
  expect Problem.all.map(problem => "{problem}") == [
    "there's no such file",
    "the file isn't open",
    "the file is already open",
    "a file can't be truncated to more than its size",
    "the store is full: this needs more blocks than max_blocks allows",
  ]
}

test "a report of one file in one block has no plurals" {
  var store = small_store()
  _ = store.add("x".repeat(16))
  expect "{store.report()}" == """
    1 file, 0 in their records and 0 with packed tails
    contents        16 bytes
    space used      20 bytes in 1 block (0 shared) and 1 record
    plain rounding  16 bytes in 1 block, 0.80 times as much
    """
}

test "read_at copies nothing from the largest offset" {
  var store = small_store(), buffer = [u8(7); 3]
  file = store.add("x".repeat(each(0, 4, 16, 20)))
  expect store.read_at(file, 1 << 56, edit buffer) == 0 and buffer == [7, 7, 7]
}
