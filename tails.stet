// A file store that keeps tiny files inside their own records, and packs the tails of larger ones,
// their final partial blocks, together into shared blocks.
//
// This file has the store and its calls. Those for reporting, saving and loading are in its parts.

pub module

part store/types, store/ids, store/report
part image/format, image/save, image/load
part proofs/store_terms, proofs/store_lemmas
part proofs/image_terms, proofs/tight_packing, proofs/round_trip

import ./core/disk { Block }
import ./core/packer { Packer, PieceId, nothing }
import ./core/space { Body, Space, other_file_is_spared }
import ./image/stream { Reader, Writer, checksum_bytes, number_bytes, sealed }

type State = vacant | open | closed

// A place for one file, which is reused once that's removed. The generation counts the files that
// have been removed from it.
type Record { generation: Size = 0, state: State, body: Body }

// No file has this generation. A record that reaches it is never reused, so no id is given twice.
const last_generation = 1 << 56

fn Record.is_reusable(self) -> Bool { @state is :vacant and @generation < last_generation }

pub type Store { space: Space, records: List<Record> = [], vacant: List<Size> = [] }
  // A closed file that fits inside its record never holds a data block, or a part of one.
  claim every record in @records {
    if record.state is :closed and record.body.size <= @space.record_capacity {
      record.body.blocks.size == 0 and record.body.tail is none
    }
  }
  // Any closed file has only full blocks to itself.
  claim every record in @records {
    if record.state is :closed {
      record.body.blocks.size == record.body.size / @space.disk.block_size
    }
  }
  // Only an open file has a cut tail that's still to be placed afresh.
  claim every record in @records { record.state is :open or not record.body.is_tail_cut }
  // Each file has just the space that it needs, and none of that is free or is another file's.
  claim @space.is_valid() and each_has_its_own(@space, @records)
  // Each block or tail that's in use belongs to a file.
  claim nothing_is_lost(@space, @records)
  // A removed file holds nothing.
  claim every record in @records {
    if record.state is :vacant { record.body.size == 0 and record.body.is_inline() }
  }
  claim every record in @records {
    record.state is :vacant or record.generation < last_generation
  }
  // The vacant list has just the reusable records, and has none twice.
  claim every index, record in @records {
    if record.is_reusable() { @vacant.has(index) }
  }
  claim every index in @vacant { index < @records.size and @records[index].is_reusable() }
  claim every i in 0..@vacant.size {
    every j in 0..i { @vacant[i] != @vacant[j] }
  }
  claim every method { @keeps_ids_expired(old self) }
  claim every method except [set_max_blocks] { @space.has_same_layout(old @space) }
  // A new record, with its room, is only made when no other can be reused.
  claim @space.room_bytes() == @records.size * @space.record_capacity
  claim every method {
    @records.size <= old @records.size + Int((old @records).all(record => not record.is_reusable()))
  }

pub fn Store.new(layout: Layout = Layout {}) -> Store {
  claim never panics
  claim every file: FileId { not result.has(file) }
  claim result.layout() == layout

  Store { space: Space.new(layout.block_size, layout.record_capacity, layout.max_blocks) }
}

// Returns the block size, the record's room and the current limit on blocks.
pub fn Store.layout(self) -> Layout {
  claim never panics

  Layout {
    block_size: @space.disk.block_size,
    record_capacity: @space.record_capacity,
    max_blocks: @space.disk.max_blocks,
  }
}

// Returns how many blocks count toward the limit. This takes the same time in a store of any size.
pub fn Store.used_blocks(self) -> Int {
  claim never panics
  claim if @report() returns report { result == report.used_blocks() }

  @space.disk.used_blocks()
}

// Raises or lowers the limit on blocks. It's refused as full if more blocks than that are in use,
// since such a store's image might not load.
pub fn Store.set_max_blocks(edit self, max_blocks: BlockCount) fails Problem {
  claim never panics
  claim never allocates
  claim if (old @space).disk.used_blocks() <= max_blocks { succeeds } else { fails :full }
  claim if succeeds { @layout() == Layout { ..(old self).layout(), max_blocks } }
  claim if fails { identical(self, old self) }

  // Each file keeps its id, bytes, open state and place, and the same blocks are in use.
  claim every file: FileId {
    if (old self).has(file) { @keeps(old self, file) } else { not @has(file) }
  }

  claim identical(@records, old @records) and identical(@space.packer, old @space.packer)
  claim @space.disk.has_same_blocks(old @space.disk) and @space.has_same_bytes(old @space)

  if max_blocks < @space.disk.used_blocks() { fail :full }
  @space.set_max_blocks(max_blocks)
}

// Makes an empty file, which is open.
pub fn Store.create(edit self) -> FileId {
  claim never panics
  claim @is_in(result, :open) and not (old self).has(result) and @contents(result) == []
  claim @leaves_others_alone(old self, result)
  claim identical(@space.disk, old @space.disk) and identical(@space.packer, old @space.packer)

  index = @vacant.pop() else { @add_record() }
  @records[index].state = :open
  FileId { record: index, generation: @records[index].generation }
}

// Stores a whole file, which is closed. That's quicker than creating, appending and closing, since
// its tail goes straight to its place.
pub fn Store.add(edit self, contents: [u8]) -> FileId fails Problem {
  claim never panics except [Packer.new_piece]
  claim terminates
  claim if (old @space).has_room_for(none, contents.size) { succeeds } else { fails :full }
  claim if succeeds { @is_in(result, :closed) and not (old self).has(result) }
  claim if fails { identical(self, old self) }
  claim if succeeds {
    @contents(result) == contents and @leaves_others_alone(old self, result)
  }

  claim if succeeds { @has_best_fit(result) }

  if not @space.can_add(contents.size) { fail :full }

  file = @create()
  spec created = self
  edit record = @records[file.record]
  if not @space.append(edit record.body, contents, :shared_block) { panic("there was room") }
  proof one_file_changed(@space, @records, created.space, created.records, file.record)
  @close(file)
  file
}

// Opens a file for `append` and `truncate`. It can be read whether it's open or not.
pub fn Store.open(edit self, file: FileId) fails Problem {
  claim never panics
  claim succeeds == (old self).is_in(file, :closed)
  claim (fails :missing) == not (old self).has(file)
  claim (fails :already_open) == (old self).is_in(file, :open)
  claim if succeeds { @is_in(file, :open) } else { identical(self, old self) }
  claim @contents(file) == (old self).contents(file)
  claim @leaves_others_alone(old self, file) and @keeps_tail_in_place(old self, file)
  claim @tail_of(file) == (old self).tail_of(file)
  claim if succeeds { not @has_cut_tail(file) }

  edit record = @records[@find(file)]
  if record.state is :open { fail :already_open }
  record.state = :open
}

// Closes a file, and puts it in its smallest form. If its packed tail was cut shorter, that moves
// to the smallest gap that it fits. This works even if the store is full.
pub fn Store.close(edit self, file: FileId) fails Problem {
  claim never panics except [Packer.new_piece]
  claim terminates
  claim succeeds == (old self).is_in(file, :open)
  claim (fails :missing) == not (old self).has(file)
  claim (fails :not_open) == (old self).is_in(file, :closed)
  claim if succeeds { @is_in(file, :closed) } else { identical(self, old self) }
  claim @contents(file) == (old self).contents(file)
  claim @leaves_others_alone(old self, file)

  // A tail that was cut gets the best fit, and any other that's already packed stays where it is.
  claim if (old self).has_cut_tail(file) {
    @has_best_fit(file)
  } else {
    @keeps_tail_in_place(old self, file)
  }

  // A tail that this packs gets the best fit, and one that already had it still has.
  claim if (old self).tail_of(file) is none or (old self).has_best_fit(file) { @has_best_fit(file) }
  claim @space.disk.used_blocks() <= (old @space).disk.used_blocks()
  claim if succeeds { @changes_only(old self, file.record) }

  edit record = @records[@find_open(file)]
  @space.settle(edit record.body)
  record.state = :closed
  proof one_file_changed(@space, @records, old @space, old @records, file.record)
}

// Adds all of the bytes to the end of an open file, or none of them if the store is too full.
pub fn Store.append(edit self, file: FileId, bytes: [u8]) fails Problem {
  claim never panics except [Packer.new_piece]
  claim terminates
  claim succeeds == ((old self).is_in(file, :open) and (old self).can_grow(file, bytes.size))
  claim (fails :missing) == not (old self).has(file)
  claim (fails :not_open) == (old self).is_in(file, :closed)
  claim (fails :full) == (fails and (old self).is_in(file, :open))
  claim if fails { identical(self, old self) }
  claim if succeeds {
    @is_in(file, :open) and @contents(file) == (old self).contents(file) + bytes
  }

  claim if bytes.is_empty() { identical(self, old self) }
  claim if succeeds and not bytes.is_empty() { @has_best_fit(file) and not @has_cut_tail(file) }

  // A growing file is only packed if there aren't enough free blocks for it to have its own.
  claim if succeeds and not bytes.is_empty() and @tail_of(file) is not none {
    body = (old @records)[file.record].body
    not (old @space).has_blocks_for(body, body.size + bytes.size)
  }

  claim @leaves_others_alone(old self, file)
  claim if succeeds { @changes_only(old self, file.record) }

  edit record = @records[@find_open(file)]
  if not @space.append(edit record.body, bytes, :own_block) { fail :full }
  proof one_file_changed(@space, @records, old @space, old @records, file.record)
}

// Keeps the first `size` bytes of an open file. This works even if the store is full.
pub fn Store.truncate(edit self, file: FileId, size: Size) fails Problem {
  claim never panics except [Packer.new_piece]
  claim terminates
  claim succeeds == ((old self).is_in(file, :open) and size <= old @records[file.record].body.size)
  claim (fails :missing) == not (old self).has(file)
  claim (fails :not_open) == (old self).is_in(file, :closed)
  claim (fails :past_end) == (fails and (old self).is_in(file, :open))
  claim if fails { identical(self, old self) }
  claim @space.has_same_bytes(old @space)
  claim if succeeds {
    @is_in(file, :open) and @contents(file) == (old self).contents(file)[..size]
  }

  claim @leaves_others_alone(old self, file) and @keeps_tail_in_place(old self, file)
  claim if (old self).tail_of(file) is none { @tail_of(file) is none }
  claim if size == (old self).contents(file).size { @tail_of(file) == (old self).tail_of(file) }
  claim if succeeds and @tail_of(file) is not none {
    @has_cut_tail(file) == ((old self).has_cut_tail(file) or size < (old self).contents(file).size)
  }

  claim @space.disk.used_blocks() <= (old @space).disk.used_blocks()

  edit record = @records[@find_open(file)]
  if size > record.body.size { fail :past_end }
  @space.truncate(edit record.body, size)
  proof one_file_changed(@space, @records, old @space, old @records, file.record)
}

// Removes a file, open or closed, and frees its space.
pub fn Store.remove(edit self, file: FileId) fails Problem {
  claim never panics except [Packer.new_piece]
  claim terminates
  claim if (old self).has(file) { succeeds } else { fails :missing }
  claim if succeeds { not @has(file) } else { identical(self, old self) }
  claim @space.has_same_bytes(old @space)
  claim if succeeds { @has_expired(file) }
  claim @leaves_others_alone(old self, file)

  edit record = @records[@find(file)]
  @space.truncate(edit record.body, 0)
  record.state = :vacant
  record.generation += 1
  if record.is_reusable() { @vacant.push(file.record) }
  proof one_file_changed(@space, @records, old @space, old @records, file.record)
}

// Returns a copy of a whole file.
pub fn Store.read(self, file: FileId) -> List<u8> fails Problem {
  claim never panics
  claim terminates
  claim if @has(file) { succeeds and result == @contents(file) } else { fails :missing }

  body = @records[@find(file)].body
  var contents = List<u8>()
  contents.reserve_exact(body.size)
  while contents.size < body.size {
    decreases body.size - contents.size

    contents.extend(@space.run_at(body, contents.size))
  }

  contents
}

// Copies a file's bytes from `offset` on into `buffer`, and returns how many it copied. That's
// fewer than the buffer holds only if the file ends first.
pub fn Store.read_at(self, file: FileId, offset: Size, edit buffer: [u8]) -> Size fails Problem {
  claim never panics
  claim terminates
  claim if @has(file) { succeeds } else { fails :missing and buffer == old buffer }
  claim if succeeds {
    result == max(min(buffer.size, @contents(file).size - offset), 0)
  }

  claim if succeeds {
    every i in 0..buffer.size {
      buffer[i] == (@contents(file).get(offset + i) else (old buffer)[i])
    }
  }

  body = @records[@find(file)].body
  var done = 0
  while done < buffer.size and offset + done < body.size {
    // The start of the buffer has been filled, and the rest is untouched.
    invariant every i in 0..done { @contents(file).get(offset + i) == buffer[i] }
    invariant every i in done..buffer.size { buffer[i] == (old buffer)[i] }
    decreases buffer.size - done

    run = @space.run_at(body, offset + done).first_items(buffer.size - done)
    buffer[done..done + run.size].copy_from(run)
    done += run.size
  }

  done
}

// Says how large a file is, and how it's stored.
pub fn Store.info(self, file: FileId) -> FileInfo fails Problem {
  claim never panics
  claim if @has(file) { succeeds } else { fails :missing }
  claim if succeeds {
    result.size == @contents(file).size and result.is_open == @is_in(file, :open)
  }

  claim if succeeds and not result.is_open and result.size <= @space.record_capacity {
    result.form is :in_record and result.own_blocks == 0
  }

  claim if succeeds { result.own_blocks == @records[file.record].body.blocks.size }

  // The form accounts for all of the file's bytes, and gives the place where its tail really is.
  claim if succeeds {
    in_blocks = result.own_blocks * @space.disk.block_size
    match result.form {
      :in_record => result.own_blocks == 0 and @records[file.record].body.tail is none
      :in_blocks => 0 < result.size <= in_blocks
      :packed(place) => {
        result.size > in_blocks
          and @records[file.record].body.tail is some(tail)
          and place.block == @space.packer.block_of(tail)
          and place.offset == @space.packer.offset_of(tail)
      }
    }
  }

  record = @records[@find(file)]
  FileInfo {
    size: record.body.size,
    is_open: record.state is :open,
    form: @form_of(record.body),
    own_blocks: record.body.blocks.size,
  }
}

// Says whether the id still refers to a file.
pub fn Store.has(self, file: FileId) -> Bool {
  @records.get(file.record) is some(record)
    and record.state is not :vacant
    and record.generation == file.generation
}

// Returns the ids of all the files, in no particular order.
pub fn Store.files(self) -> List<FileId> {
  claim never panics
  claim every file: FileId { result.has(file) == @has(file) }
  claim result.all_distinct(file => file)

  var files = List<FileId>()
  for index, record in @records {
    if record.state is not :vacant {
      files.push(FileId { record: index, generation: record.generation })
    }
  }

  files
}

fn Store.form_of(self, body: Body) -> Form {
  if body.tail is some(tail) { return :packed(@space.packer.place_of(tail)) }
  if body.is_inline() { :in_record } else { :in_blocks }
}

// Returns the index of a file's record.
fn Store.find(self, file: FileId) -> Size fails Problem {
  if not @has(file) { fail :missing }
  file.record
}

fn Store.find_open(self, file: FileId) -> Size fails Problem {
  index = @find(file)
  if @records[index].state is not :open { fail :not_open }
  index
}

fn Store.add_record(edit self) -> Size {
  proved require @vacant.is_empty()

  @records.push(Record { state: :open, body: @space.new_body() })
  @records.size - 1
}
