// Saves a store as an image.

part of tails

// Returns the store's image. This works even if the store is full, or has open files.
pub fn Store.save(self) -> List<u8> {
  claim never panics
  claim terminates
  claim any original: Original {
    identical(original.store, self)
      and original.is_valid()
      and result == @image_bytes(original.order)
  }

  // This writer never passes on a piece. stream.stet says why it has two modes.
  var image = Writer.whole()
  @write_image(edit image, _ => {})
  prove Original { store: self, order: @saving_order() }.is_valid()
  image.finish()
}

// Passes the store's image to `write`, in pieces of up to 128 KiB. If `write` fails, this stops,
// and fails in the same way.
pub fn Store.save_with<E>(self, write: fn([u8]) fails E) fails E {
  var image = Writer.in_pieces()
  @write_image(edit image, write)
  write(image.finish())
}

fn Store.write_image<E>(self, edit image: Writer, write: fn([u8]) fails E) fails E {
  proved require image.written == [] and image.fields == []
  claim if succeeds { image.written == @image_bytes(@saving_order()) }

  image.put(signature)
  image.put_number(version)
  image.put_checksum()

  image.put_number(@space.disk.block_size)
  image.put_number(@space.record_capacity)
  image.put_number(@space.disk.max_blocks)
  image.put_number(@records.size)
  image.put_checksum()

  spec before_records = image
  prove image.fields == start_bytes() + @header_bytes()
  prove image.written == sealed([], start_bytes()) + sealed(start_bytes(), @header_bytes())
  for index, record in @records {
    invariant image.has_put(before_records, @records[..index].flat_map(record_bytes))

    image.put_number(record.generation)
    image.put([u8(record.state is not :vacant)])
    image.flush_if_full(write)
  }

  image.put_checksum()

  spec before_files = image
  prove image.has_put_part(before_records, @records.flat_map(record_bytes))
  order = @saving_order()
  for at, index in order {
    invariant image.has_put(before_files, @files_bytes(order[..at]))

    @write_file(index, edit image, write)
  }

  image.put_checksum()
  prove image.has_put_part(before_files, @files_bytes(order))
}

// Returns the records that have files, with those whose tails share a block next to each other. In
// that order, best fit starts at most one new block for each that's in use here (see FORMAT.md).
fn Store.saving_order(self) -> List<Size> {
  claim @is_saving_order(result)

  var order = List<Size>()
  for index, record in @records {
    invariant order == range_list(0, index).filter(each => @has_file_in(each))

    if record.state is not :vacant { order.push(index) }
  }

  order.sort_by_int(index => @tail_address(index))
  order
}

// Says where a record's tail is among the blocks, or returns -1 if it has none.
fn Store.tail_address(self, index: Size) -> Int {
  require index < @records.size
  claim never panics

  tail = @records[index].body.tail else return -1
  place = @space.packer.place_of(tail)
  Int(place.block) * (1 << 16) + place.offset
}

fn Store.write_file<E>(self, index: Size, edit image: Writer, write: fn([u8]) fails E) fails E {
  proved require index < @records.size
  claim if succeeds { image.has_put(old image, @file_bytes(index)) }

  body = @records[index].body
  image.put_number(index)
  image.put_number(body.size)
  image.flush_if_full(write)

  spec before = image
  var done = 0
  while done < body.size {
    invariant done <= body.size and image.has_put(before, @space.contents(body)[..done])
    decreases body.size - done

    run = @space.run_at(body, done)
    image.put(run)
    image.flush_if_full(write)
    done += run.size
  }
}
