// A file store that keeps tiny files inside their own records, and packs the tails of larger ones,
// their final partial blocks, together into shared blocks.

pub module

import ./core/disk
import ./core/space { Record, Space }

// From 1 to 65,536 bytes.
pub type BlockSize = disk.BlockSize

// From 0 to 2^32.
pub type BlockCount = disk.BlockCount

// The shape of a store, which is fixed when it's made.
pub data Layout { block_size: BlockSize = 4096, max_blocks: BlockCount = disk.block_limit }

// Why a call was refused. A refused call changes nothing.
pub type Problem = missing | full

Problem is Shown {
  fn text(self) -> Text {
    match self {
      :missing => "there's no such file"
      :full => "the store is full: this needs more blocks than max_blocks allows"
    }
  }
}

// Refers to a file. Once the file is removed, its id never finds anything again. Nothing ties an id
// to one store, so use it only with the store that it came from.
pub type FileId { slot: Size, generation: Size }

// A place for one file. The generation counts the files that have been removed from it.
type Slot { generation: Size = 0, is_used: Bool = false, record: Record }

pub type Store { space: Space, slots: List<Slot> = [], vacant: List<Size> = [] }

pub fn Store.new(layout: Layout = Layout {}) -> Store {
  Store { space: Space.new(layout.block_size, layout.max_blocks) }
}

// Makes an empty file.
pub fn Store.create(edit self) -> FileId {
  index = @vacant.pop() else { @add_slot() }
  @slots[index].is_used = true
  FileId { slot: index, generation: @slots[index].generation }
}

// Adds all of the bytes to the end of a file, or none of them if the store is too full.
pub fn Store.append(edit self, file: FileId, bytes: [u8]) fails Problem {
  index = @find(file)
  if not @space.append(edit @slots[index].record, bytes) { fail :full }
}

// Removes a file, and frees its space.
pub fn Store.remove(edit self, file: FileId) fails Problem {
  index = @find(file)
  edit slot = @slots[index]
  @space.clear(edit slot.record)
  slot.is_used = false
  slot.generation += 1
  @vacant.push(index)
}

// Returns a copy of a whole file.
pub fn Store.read(self, file: FileId) -> List<u8> fails Problem {
  record = @slots[@find(file)].record
  var contents = List<u8>()
  contents.reserve_exact(record.size)
  while contents.size < record.size {
    decreases record.size - contents.size

    contents.extend(@space.run_at(record, contents.size))
  }

  contents
}

// Copies a file's bytes from `offset` on into `buffer`, and returns how many it copied. That's
// fewer than the buffer holds only if the file ends first.
pub fn Store.read_at(self, file: FileId, offset: Size, edit buffer: [u8]) -> Size fails Problem {
  record = @slots[@find(file)].record
  var done = 0
  while done < buffer.size and offset + done < record.size {
    decreases buffer.size - done

    run = @space.run_at(record, offset + done).first_items(buffer.size - done)
    buffer[done..done + run.size].copy_from(run)
    done += run.size
  }

  done
}

// Says whether the id still refers to a file.
pub fn Store.has(self, file: FileId) -> Bool {
  @slots.get(file.slot) is some(slot) and slot.is_used and slot.generation == file.generation
}

// Returns the ids of all the files, in no particular order.
pub fn Store.files(self) -> List<FileId> {
  var files = List<FileId>()
  for index, slot in @slots {
    if slot.is_used {
      files.push(FileId { slot: index, generation: slot.generation })
    }
  }

  files
}

// Returns the index of a file's slot.
fn Store.find(self, file: FileId) -> Size fails Problem {
  if not @has(file) { fail :missing }
  file.slot
}

fn Store.add_slot(edit self) -> Size {
  @slots.push(Slot { record: @space.new_record() })
  @slots.size - 1
}
