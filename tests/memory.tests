// The report counts only blocks and records, so these check the memory that a store really holds.

import sim
import streams
import tails { FileId, Layout, Store }
import tasks

// The store has 64 KB of blocks.
test "files that were once large take little memory after they're cut down" {
  tasks.isolated(limits: tasks.Limits { memory: 1 << 20 }, () => {
    var store = Store.new(Layout { block_size: 16, record_capacity: 4, max_blocks: 4096 })
    large = List.filled(16 * 4096, u8('x'))
    for _ in 0..300 {
      file = store.create()
      store.append(file, large)
      store.truncate(file, 3)
      store.close(file)
    }

    expect store.report().used_bytes() == 300 * 4
  })
}

// A size of up to 1,024 blocks, and one of up to three.
type Large = Int where 0 <= it <= 4096
type Small = Int where 0 <= it <= 12

// A file may shrink all at once, or a few bytes at a time with a close after each.
type Change = resize(Large) | wear_down(Large, Stride) | close_and_open
type Stride = Int where 3 <= it <= 40
type Ending = left_open | closed | removed

fn resize(edit store: Store, file: FileId, size: Size) {
  now = store.info(file).size
  if size < now { store.truncate(file, size) } else { store.append(file, "x".repeat(size - now)) }
}

fn Change.make(self, edit store: Store, file: FileId) {
  match self {
    :resize(size) => resize(edit store, file, size)
    :wear_down(size, stride) => {
      while store.info(file).size > size {
        store.truncate(file, max(store.info(file).size - stride, size))
        Change.close_and_open.make(edit store, file)
      }
    }
    :close_and_open => {
      store.close(file)
      store.open(file)
    }
  }
}

// Each file in turn is large, goes through the same changes, and ends up small or gone.
test "a store's memory goes by what its files hold, and not by what they once held" (
  changes: [Change; 3],
  last_size: Small,
  ending: Ending,
) {
  rounds = 100
  layout = Layout { block_size: 4, record_capacity: 2, max_blocks: 1024 + 3 * rounds }

  // This allows for bookkeeping on each file and each block, and for lists that have doubled.
  memory = 2 * rounds * 400 + layout.max_blocks * 60
  tasks.isolated(limits: tasks.Limits { memory }, () => {
    var store = Store.new(layout)
    for _ in 0..rounds {
      file = store.add("x".repeat(4096))
      store.open(file)
      for change in changes { change.make(edit store, file) }
      resize(edit store, file, last_size)
      match ending {
        :left_open => {}
        :closed => store.close(file)
        :removed => store.remove(file)
      }

      // If the file was removed, this one takes over its record.
      _ = store.add("x")
    }

    expect store.report().files == if ending is :removed { rounds } else { 2 * rounds }
  })
}

test "a large file whose size goes up and down doesn't keep copying its list of blocks" {
  var store = Store.new(Layout { block_size: 4, record_capacity: 2 })
  file = store.add("x".repeat(4096))
  store.open(file)
  store.truncate(file, 4 * each(1024, 513, 512, 257, 256, 255, 100))
  go_up_and_down(edit store, file)
  expect sim.bytes_allocated(() => go_up_and_down(edit store, file)) == 0
}

fn go_up_and_down(edit store: Store, file: FileId) {
  size = store.info(file).size
  for _ in 0..10 {
    store.append(file, "123456789")
    Change.close_and_open.make(edit store, file)
    store.truncate(file, size - 5)
    store.append(file, "12345")
  }
}

test "raising the limit takes no memory" {
  var store = Store.new(Layout { max_blocks: 1 })
  _ = store.add("x".repeat(1000))
  expect sim.bytes_allocated(() => store.set_max_blocks(1 << 32)) == 0
}

// Each has just under 8 MB of blocks, in one file or in thousands.
fn store_of_8_mb(file_size: Size) -> Store {
  var store = Store.new()
  contents = "x".repeat(file_size)
  for _ in 0..8_000_000 / file_size { _ = store.add(contents) }
  store
}

test "saving in pieces makes no copy of the store, or of a large file" {
  store = store_of_8_mb(each(8_000_000, 2000))
  expect sim.bytes_allocated(() => store.save_with(_ => {})) < 1_000_000
}

test "loading from pieces makes no copy of the store, or of a large file" {
  image = store_of_8_mb(each(8_000_000, 2000)).save()
  tasks.isolated(limits: tasks.Limits { memory: 11_000_000 }, () => {
    var at: Size = 0
    store = Store.load_from(() => streams.next_from(image, edit at))
    expect store.report().content_bytes == 8_000_000
  })
}
