fn small_store(max_blocks: BlockCount = 100) -> Store {
  Store.new(Layout { block_size: 16, record_capacity: 4, max_blocks })
}

fn Store.text(self, file: FileId) -> Text { @read(file).utf8_lossy() }

test "files that grow in turns each read back their own bytes" {
  var store = small_store()
  first = store.create()
  second = store.create()
  for _ in 0..3 {
    store.append(first, "abcdefghij")
    store.append(second, "0123456")
  }

  expect store.text(first) == "abcdefghij".repeat(3) and store.text(second) == "0123456".repeat(3)
  expect store.files() == [first, second]
}

test "read_at copies any part of a file, and stops at its end" {
  contents = "the quick brown fox jumps over the dog"
  var store = small_store()
  file = store.create()
  store.append(file, contents)

  for offset in 0..=40 {
    for size in 0..=40 {
      var buffer = List.filled(size, u8('.'))
      wanted = contents[min(offset, contents.size)..min(offset + size, contents.size)]
      expect store.read_at(file, offset, edit buffer) == wanted.size
      expect buffer.utf8_lossy() == wanted.pad_end(size, '.')
    }
  }
}

test "a removed file's id doesn't find the file that takes its place" {
  var store = small_store()
  gone = store.create()
  store.append(gone, "old")
  store.remove(gone)
  fresh = store.create()

  expect fresh.slot == gone.slot and store.text(fresh) == ""
  expect store.has(fresh) and not store.has(gone) and store.files() == [fresh]
  expect store.read(gone) fails :missing
  expect store.append(gone, "x") fails :missing
  expect store.remove(gone) fails :missing
}

test "an append that doesn't fit adds nothing, and fits once space is freed" {
  var store = small_store(2)
  other = store.create()
  store.append(other, "o".repeat(16))
  file = store.create()
  store.append(file, "a".repeat(10))

  expect store.append(file, "b".repeat(7)) fails :full
  expect store.text(file) == "a".repeat(10)

  store.remove(other)
  store.append(file, "b".repeat(7))
  expect store.text(file) == "a".repeat(10) + "b".repeat(7)
}

test "a file stays in its record until it outgrows it" {
  var store = small_store()
  file = store.create()
  store.append(file, "abcd")
  expect store.info(file).form == :in_record and store.space.disk.used_blocks() == 0

  store.append(file, "e")
  expect store.info(file).form == :in_blocks and store.text(file) == "abcde"
}

test "a file that was cut down goes back into its record when it's closed" {
  size = each(0..=4)
  var store = small_store()
  file = store.create()
  store.append(file, "abcdefghij".repeat(5))
  store.truncate(file, size)
  store.close(file)

  expect store.info(file) == FileInfo { size, is_open: false, form: :in_record, own_blocks: 0 }
  expect store.text(file) == "abcd"[..size] and store.space.disk.used_blocks() == 0
}

test "a store with no blocks still holds tiny files" {
  var store = small_store(0)
  file = store.create()
  store.append(file, "abcd")
  expect store.append(file, "e") fails :full
  expect store.text(file) == "abcd"
}

test "only an open file can be changed, and truncating never makes it longer" {
  var store = small_store()
  file = store.create()
  store.append(file, "abc")
  expect store.open(file) fails :already_open
  expect store.truncate(file, 4) fails :past_end

  store.close(file)
  expect store.append(file, "d") fails :not_open
  expect store.truncate(file, 0) fails :not_open
  expect store.close(file) fails :not_open
  expect store.text(file) == "abc"

  store.open(file)
  store.append(file, "d")
  expect store.text(file) == "abcd"
}
