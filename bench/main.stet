// Times a store on a million small files, and on one large one.
import random
import tails { FileId, Store }

const file_count = 1_000_000
const large_size = 1 << 30

// Most files are far smaller than a block, and a few take several.
fn file_size(edit rng: random.Rng) -> Size { rng.below(1 << rng.between(6, 13)) }

fn time<E>(name: Str, calls: Int, work: fn() fails E) fails E {
  start = Clock.monotonic()
  work()
  elapsed = Clock.monotonic() - start
  each_call = (elapsed.micros() * 1000 / calls).with_commas()
  Console.print("{name.pad_end(32)} {each_call.pad_start(7)} ns each, {elapsed.ms()} ms in all")
}

fn small_files(source: [u8]) {
  var store = Store.new(), rng = random.new(1), files = List<FileId>()
  time("add", file_count, () => {
    for _ in 0..file_count { files.push(store.add(source[..file_size(edit rng)])) }
  })

  time("report", 1, () => Console.print("{store.report()}"))
  var buffer = copy source, bytes_read = 0
  time("read at random", file_count, () => {
    for _ in 0..file_count {
      bytes_read += store.read_at(files[rng.below(file_count)], 0, edit buffer)
    }
  })

  time("open, resize and close at random", 3 * file_count, () => {
    for _ in 0..3 * file_count {
      resize(edit store, files[rng.below(file_count)], source[..file_size(edit rng)])
    }
  })

  Console.print("{store.report()}")
  save_and_load(store)
  rng.shuffle(edit files)
  time("remove at random", file_count, () => {
    for file in files { store.remove(file) }
  })

  Console.print("{bytes_read.with_commas()} bytes were read\n")
}

fn save_and_load(store: Store) {
  time("save in pieces", file_count, () => store.save_with(_ => {}))

  var image = List<u8>(), loaded = Store.new()
  time("save whole", file_count, () => image = store.save())
  time("load", file_count, () => loaded = Store.load(image))
  Console.print("{loaded.report()}")
}

fn resize(edit store: Store, file: FileId, contents: [u8]) {
  size = store.info(file).size
  store.open(file)
  if contents.size < size {
    store.truncate(file, contents.size)
  } else {
    store.append(file, contents[size..])
  }

  store.close(file)
}

fn large_file(source: [u8]) {
  var store = Store.new()
  file = store.create()
  for name in ["append 64 bytes, in new memory", "append 64 bytes, in used memory"] {
    store.truncate(file, 0)
    time(name, large_size / 64, () => {
      for _ in 0..large_size / 64 { store.append(file, source[..64]) }
    })
  }

  var buffer = copy source, offset = 0
  time("read 16 KiB in order", large_size / buffer.size, () => {
    while offset < large_size { offset += store.read_at(file, offset, edit buffer) }
  })
}

fn main() {
  var rng = random.new(0)
  source = rng.bytes(1 << 14)
  small_files(source)
  large_file(source)
}
