// Saves a store as an image. FORMAT.md describes the bytes.

part of tails

const signature = "TAILSIMG"
const version = 1

// Returns the store's image. This works even if the store is full, or has open files.
pub fn Store.save(self) -> List<u8> {
  claim never panics
  claim terminates

  var image = List<u8>()
  @save_with(piece => image.extend(piece))
  image
}

// Passes the store's image to `write`, in pieces of up to 128 KiB. If `write` fails, this stops,
// and fails in the same way.
pub fn Store.save_with<E>(self, write: fn([u8]) fails E) fails E {
  var image = Writer.new()
  image.put(signature)
  image.put_number(version)
  image.put_checksum()

  image.put_number(@space.disk.block_size)
  image.put_number(@space.record_capacity)
  image.put_number(@space.disk.max_blocks)
  image.put_number(@slots.size)
  image.put_checksum()

  for slot in @slots {
    image.put_number(slot.generation)
    image.put([u8(slot.state is not :vacant)])
    image.flush_if_full(write)
  }

  image.put_checksum()
  for index in @saving_order() { @save_file(index, edit image, write) }
  image.put_checksum()
  image.flush(write)
}

// Returns the slots that have files, with those whose tails share a block next to each other. In
// that order, best fit starts at most one new block for each that's in use here (see FORMAT.md).
fn Store.saving_order(self) -> List<Size> {
  var order = List<Size>()
  for index, slot in @slots {
    if slot.state is not :vacant { order.push(index) }
  }

  order.sort_by_int(index => {
    if @slots[index].record.tail is some(tail) {
      Int(@space.packer.place_of(tail).block)
    } else {
      -1
    }
  })

  order
}

fn Store.save_file<E>(self, index: Size, edit image: Writer, write: fn([u8]) fails E) fails E {
  record = @slots[index].record
  image.put_number(index)
  image.put_number(record.size)
  image.flush_if_full(write)

  var done = 0
  while done < record.size {
    decreases record.size - done

    run = @space.run_at(record, done)
    image.put(run)
    image.flush_if_full(write)
    done += run.size
  }
}
