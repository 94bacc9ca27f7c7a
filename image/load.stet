// Loads a store from an image.

part of tails

// Makes a store with an image's layout, ids and contents. Its files are all closed, and their tails
// are packed afresh.
pub fn Store.load(image: [u8]) -> Store fails ImageProblem {
  claim never panics except [Packer.new_piece]
  claim if succeeds { result.is_closed_and_tight() }
  claim every original: Original {
    if original.is_valid() and image == original.store.image_bytes(original.order) {
      succeeds and result.is_copy_of(original.store)
    }
  }

  // This reader never asks for a piece. stream.stet says why it has two modes.
  read_image(Reader.whole(image), () => none)
}

// Loads an image from the pieces that `next` returns, until it returns none. They may have any
// sizes, and an empty one isn't the end. If `next` fails, this stops, and fails in the same way.
pub fn Store.load_from<E>(next: fn() -> List<u8>? fails E) -> Store fails E | ImageProblem {
  claim if succeeds { result.is_closed_and_tight() }

  read_image(Reader.in_pieces(), next)
}

fn read_image<E>(take image: Reader, next: fn() -> List<u8>? fails E) -> Store
    fails E | ImageProblem {
  proved require image.fields == []
  claim if succeeds { result.is_closed_and_tight() }
  claim every original: Original {
    if original.is_valid()
        and (old image).is_whole()
        and (old image).unread() == original.store.image_bytes(original.order) {
      succeeds and result.is_copy_of(original.store)
    }
  }

  read_start(edit image, next)
  header = read_header(edit image, next)

  // A record's room may be large, so none is made until they've all been seen to be there.
  var store = Store.with_records(header.layout, read_records(header.record_count, edit image, next))
  read_files(edit store, edit image, next)
  if image.has(1, next) { fail ImageProblem.damaged }
  store
}

fn read_start<E>(edit image: Reader, next: fn() -> List<u8>? fails E) fails E | ImageProblem {
  claim if (old image).is_at_part(start_bytes()) {
    succeeds and image.has_read_part(old image, start_bytes())
  }

  if not image.has(1, next) { fail ImageProblem.not_an_image }
  for at, byte in signature.bytes {
    invariant if (old image).is_at_part(start_bytes()) {
      image.has_read(old image, signature.bytes[..at])
    }

    if image.byte(next) != byte { fail ImageProblem.not_an_image }
  }

  image.advance(8, next)
  is_known = image.last(8).load_le64(0) == version
  image.check_checksum(next)
  if not is_known { fail ImageProblem.unknown_version }
}

type Header { layout: Layout, record_count: Size }

fn read_header<E>(edit image: Reader, next: fn() -> List<u8>? fails E) -> Header
    fails E | ImageProblem {
  claim every saved: Store {
    if (old image).is_at_part(saved.header_bytes()) {
      succeeds and image.has_read_part(old image, saved.header_bytes()) and result.describes(saved)
    }
  }

  image.advance(header_size, next)
  header = Header.parse(image.last(header_size)) else fail ImageProblem.damaged
  image.check_checksum(next)
  header
}

fn Header.parse(bytes: [u8]) -> Header? {
  require bytes.size == header_size
  claim every saved: Store {
    if bytes == saved.header_bytes() { result is some(header) and header.describes(saved) }
  }

  block_size = try BlockSize.of(bytes.load_le64(0))
  record_capacity = try Size.of(bytes.load_le64(8))
  max_blocks = try BlockCount.of(bytes.load_le64(16))
  record_count = try Size.of(bytes.load_le64(24))
  if record_capacity >= block_size { return none }
  Header { layout: Layout { block_size, record_capacity, max_blocks }, record_count }
}

type SavedRecord { generation: Size, has_file: Bool }
  where not has_file or generation < last_generation

fn read_records<E>(
  count: Size,
  edit image: Reader,
  next: fn() -> List<u8>? fails E,
) -> List<SavedRecord> fails E | ImageProblem {
  claim every saved: Store {
    if count == saved.records.size
        and (old image).is_at_part(saved.records.flat_map(record_bytes)) {
      succeeds
        and image.has_read_part(old image, saved.records.flat_map(record_bytes))
        and describe(result, saved.records)
    }
  }

  var records = List<SavedRecord>()
  for done in 0..count {
    // This is the claim, for the records so far.
    invariant every saved: Store {
      if count == saved.records.size
          and (old image).is_at_part(saved.records.flat_map(record_bytes)) {
        image.has_read(old image, saved.records[..done].flat_map(record_bytes))
          and describe(records, saved.records[..done])
      }
    }

    proof next_record_is_there(image, old image, done)
    records.push(read_record(edit image, next))
  }

  prove every saved: Store {
    if count == saved.records.size
        and (old image).is_at_part(saved.records.flat_map(record_bytes)) {
      image.has_read(old image, saved.records.flat_map(record_bytes)) and image.is_at_part([])
    }
  }

  image.check_checksum(next)
  records
}

fn read_record<E>(edit image: Reader, next: fn() -> List<u8>? fails E) -> SavedRecord
    fails E | ImageProblem {
  claim every record: Record {
    if (old image).is_at(record_bytes(record))
        and (record.state is :vacant or record.generation < last_generation) {
      succeeds and image.has_read(old image, record_bytes(record)) and result.describes(record)
    }
  }

  generation = image.number(next)
  match image.byte(next) {
    0 => SavedRecord { generation, has_file: false }
    1 if generation < last_generation => SavedRecord { generation, has_file: true }
    else => fail ImageProblem.damaged
  }
}

// Makes a store with these records. Their files are empty, and stay open until they've been loaded.
fn Store.with_records(layout: Layout, saved: [SavedRecord]) -> Store {
  claim result.is_blank() and result.layout() == layout and describe(saved, result.records)

  var space = Space.new(layout.block_size, layout.record_capacity, layout.max_blocks)
  var records = List<Record>(), vacant = List<Size>()
  for index, each in saved {
    state: State = if each.has_file { :open } else { :vacant }
    records.push(Record { generation: each.generation, state, body: space.new_body() })
    if records[index].is_reusable() { vacant.push(index) }
  }

  Store { space, records, vacant }
}

// Fills and closes each of the store's files. proofs/tight_packing.stet shows why that packs them
// tightly, and proofs/round_trip.stet why a saved store's files all fit.
fn read_files<E>(edit store: Store, edit image: Reader, next: fn() -> List<u8>? fails E)
    fails E | ImageProblem {
  proved require store.is_blank()
  claim if succeeds { store.is_closed_and_tight() }
  claim every original: Original {
    if original.comes_next(old store, old image) {
      succeeds
        and store.is_copy_of(original.store)
        and image.has_read_part(old image, original.store.files_bytes(original.order))
    }
  }

  file_count = store.records.count(record => record.state is :open)
  prove every original: Original {
    if original.comes_next(store, image) {
      store.has_loaded(original, 0) and file_count == original.order.size
    }
  } by {
    nothing_is_loaded_at_first(store, original)
  }

  for done in 0..file_count {
    invariant store.records.count(record => record.state is :open) == file_count - done
    invariant every original: Original {
      if original.comes_next(old store, old image) {
        store.has_loaded(original, done)
          and image.has_read(old image, original.store.files_bytes(original.order[..done]))
      }
    }

    prove every original: Original {
      if original.comes_next(old store, old image) { original.file_comes_next(done, store, image) }
    } by {
      next_file_can_be_loaded(store, original, done)
      next_file_is_there(image, old image, original, done)
    }

    read_file(edit store, edit image, next)
  }

  prove every original: Original {
    if original.comes_next(old store, old image) { store.is_copy_of(original.store) }
  } by {
    all_files_make_a_copy(store, original)
  }

  image.check_checksum(next)
}

fn read_file<E>(edit store: Store, edit image: Reader, next: fn() -> List<u8>? fails E)
    fails E | ImageProblem {
  proved require store.open_files_are_empty() and store.is_tight_with_gaps_at_ends()
  claim if succeeds {
    store.open_files_are_empty() and store.is_tight_with_gaps_at_ends()
  }

  claim if succeeds {
    store.records.count(record => record.state is :open)
      == (old store.records).count(record => record.state is :open) - 1
  }

  claim every original: Original {
    every at: Size {
      if original.file_comes_next(at, old store, old image) {
        succeeds
          and store.has_loaded(original, at + 1)
          and image.has_read(old image, original.store.file_bytes(original.order[at]))
      }
    }
  }

  index = image.number(next)
  size = image.number(next)
  record = store.records.get(index) else fail ImageProblem.damaged
  file = FileId { record: index, generation: record.generation }
  read_contents(edit store, file, size, edit image, next)

  proof filling_keeps_it_tight(store, old store, index)
  prove identical(store.records, (old store.records).with_item_at(index, store.records[index]))
  prove every original: Original {
    every at: Size {
      if original.file_comes_next(at, old store, old image) { store.has_loaded(original, at + 1) }
    }
  } by {
    one_more_file_is_loaded(store, old store, original, at)
  }
}

// This makes the calls that a user would, so no image can break a rule that those keep. They refuse
// a file that's listed twice, is in a vacant record, or doesn't fit.
fn read_contents<E>(
  edit store: Store,
  file: FileId,
  size: Size,
  edit image: Reader,
  next: fn() -> List<u8>? fails E,
) fails E | ImageProblem {
  spec is_sound = (old store).is_in(file, :open)
    and (old store).space.has_room_for(none, size)
    and (old image).is_whole()
    and size <= (old image).unread().size

  proved require store.open_files_are_empty() and file.record < store.records.size
  claim if succeeds { store.has_filled(old store, file.record) }
  claim if is_sound {
    succeeds
      and store.contents(file).size == size
      and image.has_read(old image, store.contents(file))
  }

  // The size may be false, so the file only grows as its bytes arrive.
  var left = size
  while left > 0 {
    invariant store.changes_only(old store, file.record)
    invariant if store.is_in(file, :open) { store.has_best_fit(file) }
    invariant if is_sound {
      store.contents(file).size == size - left and image.has_read(old image, store.contents(file))
    }

    // It grows by whole blocks, so only the last append has a tail to find room for.
    invariant left == 0 or (size - left) % store.space.disk.block_size == 0

    count = min(left, store.space.disk.block_size)
    prove if is_sound { store.can_grow(file, count) } by {
      next_block_fits(store, old store, file, size, left)
    }

    image.advance(count, next)
    store.append(file, image.last(count)) catch _ { fail ImageProblem.damaged }
    left -= count
  }

  store.close(file) catch _ { fail ImageProblem.damaged }
}
