// Fills stores far beyond what the other tests do, and checks every byte and block, both in them
// and in the stores that their images give.
import random
import tails { FileId, Layout, Store }

// A file holds `size` bytes of the source, from `start` on.
data Expected { file: FileId, start: Size, size: Size }

fn check(is_true: Bool, what: Str) {
  if not is_true { panic("expected that {what}") }
}

fn churn(layout: Layout, file_count: Size) {
  var store = Store.new(layout), rng = random.new(1), files = List<Expected>()
  source = rng.bytes(4 * layout.block_size)
  for _ in 0..file_count {
    start = rng.below(layout.block_size)
    size = rng.below(layout.block_size)
    files.push(Expected { file: store.add(source[start..start + size]), start, size })
  }

  for _ in 0..3 * file_count {
    edit entry = files[rng.below(file_count)]
    size = rng.below(3 * layout.block_size / rng.between(1, 20))
    store.open(entry.file)
    if size < entry.size {
      store.truncate(entry.file, size)
    } else {
      store.append(entry.file, source[entry.start + entry.size..entry.start + size])
    }

    store.close(entry.file)
    entry.size = size
  }

  report = store.report()
  check(report.rounded_bytes() > 2 * report.used_bytes(), "packing at least halves the space")

  store.set_max_blocks(report.used_blocks())
  check(store.report() == report, "the lowest limit leaves the report as it was")

  var loaded = Store.load(store.save())
  check(loaded.layout().max_blocks == report.used_blocks(), "the image has the new limit")
  check(loaded.report().used_blocks() < report.used_blocks(), "loading gives blocks back")

  rng.shuffle(edit files)
  read_and_remove(edit store, files, source)
  read_and_remove(edit loaded, files, source)
}

fn read_and_remove(edit store: Store, files: [Expected], source: [u8]) {
  for entry in files {
    check(
      store.read(entry.file) == source[entry.start..entry.start + entry.size],
      "files are intact",
    )
    store.remove(entry.file)
  }

  check(store.report().used_bytes() == 0, "every block is freed")
}

fn main() {
  churn(Layout {}, 200_000)
  churn(Layout { block_size: 65_536, record_capacity: 700 }, 10_000)
}
