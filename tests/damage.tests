// Images that are damaged by accident, and those that are forged with correct checksums.

import crc
import tails { ImageProblem, Store }
import tasks
import ./helpers { three_files }

fn refusal(image: [u8]) -> ImageProblem? {
  _ = Store.load(image) catch problem { return problem }
  none
}

test "an image that's cut short, or has a byte added, is damaged" {
  (store, _) = three_files()
  image = store.save()
  expect refusal(image) is none
  for size in 1..image.size { expect refusal(image[..size]) == :damaged }
  for byte in 0..=255 { expect refusal(image + [u8(byte)]) == :damaged }
}

test "an image with any one byte changed is refused" {
  (store, _) = three_files()
  var image = store.save()
  for at in 0..image.size {
    for flipped in [u8(0x01), 0x80, 0xff] {
      image[at] ^= flipped
      expect refusal(image) == if at < 8 { :not_an_image } else { :damaged }
      image[at] ^= flipped
    }
  }
}

test "a small image with any byte changed to any value is refused" {
  set_time_limit(120s)
  var image = Forgery {}.image()
  for at in 0..image.size {
    for flipped in 1..=255 {
      image[at] ^= u8(flipped)
      expect refusal(image) is not none
      image[at] ^= u8(flipped)
    }
  }
}

test "other data isn't an image" {
  for text in ["hello, this is not a store", "", "h", "TAILS?"] {
    expect refusal(text) == :not_an_image
  }
}

test "each refusal of an image says what was wrong" {
  expect ImageProblem.all.map(problem => "{problem}") == [
    "this isn't an image of a store",
    "the image has a version that this program doesn't know",
    "the image is damaged",
  ]
}

// An image's fields, as FORMAT.md gives them. The defaults make a sound image of a full store.
data Forgery {
  version: u64 = 1,
  block_size: u64 = 4,
  record_capacity: u64 = 1,
  max_blocks: u64 = 2,
  record_count: u64 = 3,
  records: List<(u64, u8)> = [(0, 1), (5, 0), (2, 1)],
  files: List<(u64, u64, Text)> = [(2, 6, "abcdef"), (0, 2, "gh")],
}

fn numbers(values: [u64]) -> List<u8> { values.flat_map(value => copy value.le_bytes()[..]) }

fn Forgery.image(self) -> List<u8> {
  parts = [
    concat(["TAILSIMG", numbers([@version])]),
    numbers([@block_size, @record_capacity, @max_blocks, @record_count]),
    @records.flat_map(((generation, has_file)) => numbers([generation]) + [has_file]),
    @files.flat_map(((record, size, contents)) => concat([numbers([record, size]), contents])),
  ]

  var image = List<u8>(), checksum = u64(0)
  for bytes in parts {
    checksum = crc.crc64(checksum, bytes)
    image.extend(bytes)
    image.put_le64(checksum)
  }

  image
}

const last_generation: u64 = 1 << 56
const largest = u64.max_value()

test "another version is refused as unknown, whatever follows its checksum" {
  image = Forgery { version: each(0, 2, largest) }.image()
  expect refusal(image) == :unknown_version and refusal(image[..24]) == :unknown_version
}

test "a forged image that breaks one of the format's rules is damaged" {
  expect refusal(Forgery {}.image()) is none
  for forgery in [
    Forgery { block_size: 0, record_capacity: 0 },
    Forgery { block_size: 65_537 },
    Forgery { record_capacity: 4 },
    Forgery { max_blocks: (1 << 32) + 1 },
    Forgery { max_blocks: 1 },
    Forgery { record_count: 2 },
    Forgery { record_count: 4 },
    Forgery { record_count: largest },
    Forgery { records: [(0, 1), (5, 0), (2, 2)] },
    Forgery { records: [(0, 1), (5, 1), (2, 1)] },
    Forgery { records: [(0, 1), (5, 0), (last_generation, 1)] },
    Forgery { records: [(0, 1), (last_generation + 1, 0), (2, 1)] },
    Forgery { files: [(2, 2, "ab")] },
    Forgery { files: [(2, 2, "ab"), (2, 2, "cd")] },
    Forgery { files: [(2, 0, ""), (2, 0, "")] },
    Forgery { files: [(2, 2, "ab"), (1, 0, "")] },
    Forgery { files: [(2, 2, "ab"), (3, 0, "")] },
    Forgery { files: [(2, 2, "ab"), (0, 0, ""), (1, 0, "")] },
    Forgery { files: [(2, 2, "ab"), (0, largest, "")] },
  ] {
    expect refusal(forgery.image()) == :damaged
  }
}

test "a forged file with the last id can be removed, and its store still loads" {
  var store = Store.load(Forgery { records: [(last_generation - 1, 1), (5, 0), (2, 1)] }.image())
  last = store.files()[0]
  store.remove(last)

  store = Store.load(store.save())
  for _ in 0..3 { store.remove(store.add("x")) }
  for _ in 0..3 { expect store.add("x") != last }
  expect store.read(last) fails :missing
}

// The zeros read as 10,000 more records, whose rooms would take 655 MB.
test "a false count or size takes no memory for what isn't there" {
  false_size = each(u64(20_000), 1 << 32, 1 << 56)
  roomy = Forgery { block_size: 65_536, record_capacity: 65_535, max_blocks: 1 << 32 }
  images = [
    Forgery { ..roomy, record_count: false_size, records: List.filled(10_000, (0, 0)) }.image(),
    Forgery { ..roomy, files: [(2, false_size, "abcdef"), (0, 2, "gh")] }.image(),
  ]

  for image in images {
    tasks.isolated(limits: tasks.Limits { memory: 2 << 20 }, () => {
      expect refusal(image) == :damaged
    })
  }
}

// Random bytes would never get past a checksum, so this changes a field or two of a sound image.
type Field = version | block_size | record_capacity | max_blocks | generation | record | size
type Value = small(Small) | near_last_generation(Small) | any_number(u64)
type Small = u64 where it <= 6
type Changes = List<(Field, Value)> where it.size <= 3

fn Forgery.set(edit self, field: Field, value: Value) {
  number = match value {
    :small(small) => u64(small)
    :any_number(number) => number
    :near_last_generation(nudge) => last_generation - 3 + nudge
  }

  match field {
    :version => @version = number
    :block_size => @block_size = number
    :record_capacity => @record_capacity = number
    :max_blocks => @max_blocks = number
    :generation => @records[0].0 = number
    :record => @files[0].0 = number
    :size => @files[0].1 = number
  }
}

test "a forged image is refused, or gives a store that works" (changes: Changes) {
  var forgery = Forgery {}
  for (field, value) in changes { forgery.set(field, value) }
  var store = Store.load(forgery.image()) catch _ { return }

  again = Store.load(store.save())
  expect again.report().used_blocks() <= store.report().used_blocks()
  for file in store.files() {
    expect again.read(file) == store.read(file) and not store.info(file).is_open
    store.remove(file)
    store.remove(store.create())
    expect not store.has(file)
  }

  expect Store.load(store.save()).report().used_bytes() == 0
}
