// The terms that the claims on saving and loading are written in, beside image/format.stet's for an
// image's bytes. None of this is compiled.

part of tails

// Whether this has the saved store's layout and files, in no more blocks, and the same ids have
// expired in both.
pub spec fn Store.is_copy_of(self, saved: Store) -> Bool {
  @space.has_same_layout(saved.space)
    and @space.disk.used_blocks() <= saved.space.disk.used_blocks()
    and every file: FileId {
      @has(file) == saved.has(file)
        and @contents(file) == saved.contents(file)
        and @has_expired(file) == saved.has_expired(file)
    }
}

// Loading leaves a store like this.
pub spec fn Store.is_closed_and_tight(self) -> Bool {
  (every record in @records { record.state is not :open }) and @is_tight()
}

// Whether no two shared blocks' tails would all fit in one.
spec fn Store.is_tight(self) -> Bool {
  every a: Block {
    every b: Block {
      if a != b and @space.packer.is_shared(a) and @space.packer.is_shared(b) {
        @tail_bytes_in(a) + @tail_bytes_in(b) > @space.disk.block_size
      }
    }
  }
}

// The total size of the files' tails in a block.
spec fn Store.tail_bytes_in(self, block: Block) -> Int {
  opaque

  @records.sum(record => @tail_bytes_of(record, block))
}

spec fn Store.tail_bytes_of(self, record: Record, block: Block) -> Int {
  tail = record.body.tail else return 0
  if @space.packer.block_of(tail) == block { @space.packer.size_of(tail) } else { 0 }
}

// Whether it's tight, and each shared block's free bytes are all at its end. The loader needs that
// from one file to the next, to stay tight.
spec fn Store.is_tight_with_gaps_at_ends(self) -> Bool {
  @is_tight() and every id: PieceId {
    if @space.packer.is_tail(id) {
      @space.packer.offset_of(id) + @space.packer.size_of(id)
        <= @tail_bytes_in(@space.packer.block_of(id))
    }
  }
}

spec fn Store.is_blank(self) -> Bool {
  (every record in @records { record.state is not :closed and record.body.is_empty() })
    and @space.disk.used_blocks() == 0
    and every id: PieceId { not @space.packer.is_tail(id) }
}

spec fn Header.describes(self, store: Store) -> Bool {
  @layout == store.layout() and @record_count == store.records.size
}

spec fn SavedRecord.describes(self, record: Record) -> Bool {
  @generation == record.generation and @has_file == (record.state is not :vacant)
}

spec fn describe(saved: [SavedRecord], records: [Record]) -> Bool {
  saved.size == records.size and every i in 0..saved.size { saved[i].describes(records[i]) }
}

spec fn Store.open_files_are_empty(self) -> Bool {
  every record in @records {
    if record.state is :open { record.body.is_empty() }
  }
}

// Whether the only change is that an empty, open file has been given its bytes, and closed.
spec fn Store.has_filled(self, was: Store, index: Size) -> Bool {
  @changes_only(was, index)
    and was.records[index].state is :open
    and was.records[index].body.is_empty()
    and @records[index].state is :closed
    and if @records[index].body.tail is some(tail) { @space.packer.is_best_fit(tail) }
}

// A store that was saved, and the records of its files in the image's order. `at` is a position in
// that.
spec data Original { store: Store, order: List<Size> }

spec fn Original.is_valid(self) -> Bool {
  opaque

  @store.is_saving_order(@order)
}

spec fn Original.body(self, at: Int) -> Body {
  require @lists_each_file(), 0 <= at < @order.size

  @store.records[@order[at]].body
}

spec fn Original.lists_each_file(self) -> Bool {
  (every at in 0..@order.size { @store.has_file_in(@order[at]) })
    and (every index: Size {
      if @store.has_file_in(index) { @order.has(index) }
    })
    and @order.all_distinct(index => index)
    and @order.size == @store.records.count(record => record.state is not :vacant)
}

// Whether this has the original's layout and records, and just the first `count` of its files.
// round_trip.stet explains `is_within_blocks`.
spec fn Store.has_loaded(self, original: Original, count: Int) -> Bool {
  opaque

  original.lists_each_file()
    and 0 <= count <= original.order.size
    and @has_records_of(original.store)
    and @is_within_blocks(original, count)
    and (every at in count..original.order.size { @records[original.order[at]].state is :open })
    and every at in 0..count {
      @space.contents(@records[original.order[at]].body)
        == original.store.space.contents(original.body(at))
    }
}

spec fn Store.has_records_of(self, saved: Store) -> Bool {
  @space.has_same_layout(saved.space)
    and @records.size == saved.records.size
    and every i in 0..@records.size {
      @records[i].generation == saved.records[i].generation
        and (@records[i].state is :vacant) == (saved.records[i].state is :vacant)
    }
}

// Whether the store is ready for the original's files, and they come next in the image.
spec fn Original.comes_next(self, store: Store, image: Reader) -> Bool {
  @is_valid() and store.has_records_of(@store) and image.is_at_part(@store.files_bytes(@order))
}

// The same for just one of them.
spec fn Original.file_comes_next(self, at: Int, store: Store, image: Reader) -> Bool {
  @is_valid()
    and @lists_each_file()
    and 0 <= at < @order.size
    and store.has_loaded(self, at)
    and store.records.size == @store.records.size
    and store.records[@order[at]].state is :open
    and store.space.has_room_for(none, @body(at).size)
    and image.is_at(@store.file_bytes(@order[at]))
}
