// Saving and loading, as a user sees them.

import codec
import tails { FileId, Layout, Store }

// This was worked out from FORMAT.md by another program. Never change it, since it stands for the
// images that users already have.
fn version_1_image() -> List<u8> {
  hex = """
    5441494c53494d47 0100000000000000 d8aa5fda7626beb2
    0800000000000000 0200000000000000 0500000000000000 0400000000000000 c951bcf273cdf352
    0000000000000000 01  0100000000000000 01  0100000000000000 00  0000000000000000 01
    395c8a992d03f35f
    0100000000000000 0200000000000000 6869
    0000000000000000 0c00000000000000 68656c6c6f2c20776f726c64
    0300000000000000 0400000000000000 7461696c
    e963d6db224626bd
    """

  codec.from_hex(hex.words().list().join("")) else panic("it's all hex")
}

test "an image has the bytes that FORMAT.md gives" {
  var store = Store.new(Layout { block_size: 8, record_capacity: 2, max_blocks: 5 })
  files = ["hello, world", "gone", "gone too", "tail"].map(contents => store.add(contents))
  store.remove(files[2])
  store.remove(files[1])
  _ = store.add("hi")
  expect store.save() == version_1_image()
}

// The third file is still open.
fn three_files() -> (Store, List<FileId>) {
  var store = Store.new()
  files: List<FileId> = [store.add("seen"), store.add("mail ".repeat(200)), store.create()]
  store.append(files[2], "line\n".repeat(1000))
  store.truncate(files[2], 4500)
  (store, files)
}

test "saving changes nothing, and adds little to the contents" {
  (store, files) = three_files()
  report = store.report()
  expect report.used_bytes() == 12_672

  expect store.save().size <= 6600
  expect store.report() == report and store.info(files[2]).is_open
}

test "an image has no bytes of removed files, or that were cut off" {
  var store = Store.new()
  _ = store.add("keep")
  secret = "SECRET".repeat(each(1, 200, 2000))
  store.remove(store.add(secret))
  file = store.create()
  store.append(file, "public" + secret)
  store.truncate(file, 6)
  if each(false, true) { store.close(file) }

  image = store.save()
  expect image.contains("keep") and image.contains("public") and not image.contains("SECRET")
}

// Each kind of field here is enough to fill several pieces.
fn store_of_many_pieces() -> Store {
  var store = Store.new(Layout { block_size: 65_536, record_capacity: 0 })
  for _ in 0..20_000 { _ = store.add("") }
  _ = store.add("0123456".repeat(100_000))
  store
}

test "an image's pieces are small, and add up to the whole" {
  store = store_of_many_pieces()
  var pieces = List<List<u8>>()
  store.save_with(piece => pieces.push(piece))
  expect pieces.all(piece => 0 < piece.size <= 128 * 1024)
  expect pieces.flat_map(piece => piece) == store.save()
}

type DiskFailed { at_piece: Int }

test "a failure to write is passed back, and nothing more is written" {
  store = store_of_many_pieces()
  var pieces = 0
  store.save_with(_ => pieces += 1)

  for at_piece in 1..=pieces {
    var calls = 0
    expect store.save_with(_ => {
      calls += 1
      if calls == at_piece { fail DiskFailed { at_piece } }
    }) fails DiskFailed { .. }

    expect calls == at_piece
  }
}
