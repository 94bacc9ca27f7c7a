// Saving and loading, as a user sees them.

import codec
import tails { FileId, Layout, Store }
import ./helpers { three_files }

// This was worked out from FORMAT.md by another program. Never change it, since it stands for the
// images that users already have.
fn version_1_image() -> List<u8> {
  hex = """
    5441494c53494d47 0100000000000000 d8aa5fda7626beb2
    0800000000000000 0200000000000000 0500000000000000 0400000000000000 c951bcf273cdf352
    0000000000000000 01  0100000000000000 01  0100000000000000 00  0000000000000000 01
    395c8a992d03f35f
    0100000000000000 0200000000000000 6869
    0000000000000000 0c00000000000000 68656c6c6f2c20776f726c64
    0300000000000000 0400000000000000 7461696c
    e963d6db224626bd
    """

  codec.from_hex(hex.words().list().join("")) else panic("it's all hex")
}

test "an image has the bytes that FORMAT.md gives" {
  var store = Store.new(Layout { block_size: 8, record_capacity: 2, max_blocks: 5 })
  files = ["hello, world", "gone", "gone too", "tail"].map(contents => store.add(contents))
  store.remove(files[2])
  store.remove(files[1])
  _ = store.add("hi")
  expect store.save() == version_1_image()
}

test "saving changes nothing, and adds little to the contents" {
  (store, files) = three_files()
  report = store.report()
  expect report.used_bytes() == 12_672

  expect store.save().size <= 6600
  expect store.report() == report and store.info(files[2]).is_open
}

test "an image has no bytes of removed files, or that were cut off" {
  var store = Store.new()
  _ = store.add("keep")
  secret = "SECRET".repeat(each(1, 200, 2000))
  store.remove(store.add(secret))
  file = store.create()
  store.append(file, "public" + secret)
  store.truncate(file, 6)
  if each(false, true) { store.close(file) }

  image = store.save()
  expect image.contains("keep") and image.contains("public") and not image.contains("SECRET")
}

// Each kind of field here is enough to fill several pieces.
fn store_of_many_pieces() -> Store {
  var store = Store.new(Layout { block_size: 65_536, record_capacity: 0 })
  for _ in 0..20_000 { _ = store.add("") }
  _ = store.add("0123456".repeat(100_000))
  store
}

test "an image's pieces are small, and add up to the whole" {
  store = store_of_many_pieces()
  var pieces = List<List<u8>>()
  store.save_with(piece => pieces.push(piece))
  expect pieces.all(piece => 0 < piece.size <= 128 * 1024)
  expect pieces.flat_map(piece => piece) == store.save()
}

type DiskFailed { at_piece: Int }

test "a failure to write is passed back, and nothing more is written" {
  store = store_of_many_pieces()
  var pieces = 0
  store.save_with(_ => pieces += 1)

  for at_piece in 1..=pieces {
    var calls = 0
    expect store.save_with(_ => {
      calls += 1
      if calls == at_piece { fail DiskFailed { at_piece } }
    }) fails DiskFailed { .. }

    expect calls == at_piece
  }
}

fn reloaded(store: Store) -> Store { Store.load(store.save()) }

fn id(text: Str) -> FileId { FileId.from_text(text) else panic("{text} isn't an id") }

fn expect_same_files(loaded: Store, saved: Store) {
  expect Set.of(loaded.files()) == Set.of(saved.files())
  for file in saved.files() {
    expect loaded.read(file) == saved.read(file) and not loaded.info(file).is_open
  }
}

test "an image of version 1 loads" {
  var store = Store.load(version_1_image())
  expect store.files().size == 3 and store.read(id("0-0")) == "hello, world"
  expect store.read(id("1-1")) == "hi" and store.read(id("3-0")) == "tail"
  expect store.report().used_bytes() == 2 * 8 + 3 * 2

  expect store.add("x".repeat(3 * 8 + 1)) fails :full
  expect store.add("x".repeat(3 * 8)) == id("2-1")
}

test "a file that was open is loaded closed, with what had been written to it" {
  (store, files) = three_files()
  var loaded = reloaded(store)
  expect_same_files(loaded, store)
  expect loaded.append(files[2], "more") fails :not_open

  report = loaded.report()
  expect report.content_bytes == 5504 and report.used_bytes() == 8576
  expect report.used_blocks() == 2 and report.shared_blocks == 1
}

test "an open file that was cut down is loaded into its record" {
  var store = Store.new()
  file = store.create()
  store.append(file, "line\n".repeat(1000))
  store.truncate(file, 100)
  expect store.report().used_blocks() == 1

  loaded = reloaded(store)
  expect_same_files(loaded, store)
  expect loaded.info(file).form == :in_record and loaded.report().used_blocks() == 0
}

// Best fit would need three blocks for these, in the order of their ids or of their sizes.
test "a store that's exactly full loads" {
  var store = Store.new(Layout { block_size: 1000, record_capacity: 100, max_blocks: 2 })
  files = List.filled_by(6, _ => store.create())
  for (index, size) in [(0, 500), (2, 300), (4, 200), (1, 400), (3, 400), (5, 200)] {
    store.append(files[index], "{index}".repeat(size))
    store.close(files[index])
  }

  var loaded = reloaded(store)
  expect_same_files(loaded, store)
  expect loaded.report().used_blocks() == 2
  expect loaded.add("x".repeat(101)) fails :full
  expect loaded.add("x".repeat(100)) succeeds
}

test "loading closes a block's gaps" {
  var store = Store.new(Layout { max_blocks: 1 })
  files = ["a", "b", "c"].map(letter => store.add(letter.repeat(1000)))
  store.remove(files[1])
  expect store.add("x".repeat(1500)) fails :full

  var loaded = reloaded(store)
  expect_same_files(loaded, store)
  expect loaded.add("x".repeat(1500)) succeeds
}

test "loading merges blocks that are half empty" {
  set_time_limit(120s)
  var store = Store.new()
  mail = "mail ".repeat(200)
  files = List.filled_by(100_000, _ => store.add(mail))
  for index in 1..files.size by 2 { store.remove(files[index]) }
  expect store.report().used_blocks() == 25_000

  image = store.save()
  expect image.size <= 53_201_000 and Store.load(image).report().used_blocks() == 12_500
}

test "a removed file stays missing, whatever is added and however often it's saved" {
  var store = Store.new()
  kept = store.add("keep").text()
  secret = store.add("SECRET".repeat(200))
  gone = secret.text()
  store.remove(secret)

  // This decides whether the removed file's record is in use when it's saved.
  if each(true, false) {
    file = store.create()
    store.append(file, "public" + "SECRET".repeat(200))
    store.truncate(file, 6)
  }

  var loaded = reloaded(store)
  expect loaded.read(id(kept)) == "keep"
  expect loaded.read(id(gone)) fails :missing
  for _ in 0..10 { _ = loaded.add("later") }
  expect loaded.read(id(gone)) fails :missing
  expect reloaded(loaded).read(id(gone)) fails :missing
  expect FileId.from_text("") is none and FileId.from_text("{kept} ") is none
}

test "an empty store with the smallest layout loads" {
  var store = reloaded(Store.new(Layout { block_size: 1, record_capacity: 0, max_blocks: 0 }))
  expect store.files().is_empty()
  expect store.add("") succeeds
  expect store.add("x") fails :full
}

test "an image loads the same however it's split" {
  (store, _) = three_files()
  image = store.save()
  whole = Store.load(image)

  // An empty piece isn't the end.
  sizes = each([1, 1], [0, 7], [9, 4096], [100_000, 0])
  var rest = image[..], calls = 0
  loaded = Store.load_from(() => {
    if rest.is_empty() { return none }
    piece = copy rest.first_items(sizes[calls % 2])
    rest = rest[piece.size..]
    calls += 1
    piece
  })

  expect_same_files(loaded, store)
  expect store.files().all(file => loaded.info(file) == whole.info(file))
}

fn load_pieces(pieces: [List<u8>]) -> Store {
  var calls = 0
  Store.load_from(() => {
    calls += 1
    pieces.get(calls - 1)
  })
}

test "only none ends the pieces, and an empty one doesn't" {
  var store = Store.new()
  file = store.add("seen")
  image = store.save()

  expect load_pieces([[], [], image, [], []]).read(file) == "seen"
  expect load_pieces([[], []]) fails :not_an_image
  expect load_pieces([image, [], [0]]) fails :damaged
}

test "a failure to read is passed back, even in place of the end" {
  image = version_1_image()
  for at_piece in 0..=image.size {
    var calls = 0
    expect Store.load_from(() => {
      calls += 1
      if calls > at_piece { fail DiskFailed { at_piece } }
      copy image[calls - 1..calls]
    }) fails DiskFailed { .. }

    expect calls == at_piece + 1
  }
}
