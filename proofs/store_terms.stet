// The terms that Store's claims, and those of its calls, are written in. None of this is compiled.

part of tails

// Whether the id refers to a file that's in this state.
spec fn Store.is_in(self, file: FileId, state: State) -> Bool {
  file.record < @records.size
    and @records[file.record].generation == file.generation
    and @records[file.record].state == state
}

// What `read` returns for a file, or nothing if there's no such file.
pub spec fn Store.contents(self, file: FileId) -> [u8] {
  if @has(file) { @space.contents(@records[file.record].body) } else { [] }
}

// Whether both have the same files, apart from one, with the same bytes in the same places.
pub spec fn Store.leaves_others_alone(self, was: Store, changed: FileId) -> Bool {
  (every file: FileId {
    if file != changed { @has(file) == was.has(file) }
  })
    and every file: FileId {
      if file != changed and was.has(file) { @keeps(was, file) }
    }
}

spec fn Store.keeps(self, was: Store, file: FileId) -> Bool {
  require was.has(file)

  record = was.records[file.record]
  @has(file)
    and identical(@records[file.record], record)
    and @contents(file) == was.contents(file)
    and if record.body.tail is some(tail) { @space.packer.starts_as_in(was.space.packer, tail) }
}

// Whether only the file in this record has changed, along with the space that it holds.
spec fn Store.changes_only(self, was: Store, index: Size) -> Bool {
  index < @records.size
    and @records.size == was.records.size
    and (every i in 0..@records.size { i == index or identical(@records[i], was.records[i]) })
    and @records[index].generation == was.records[index].generation
    and @space.spares_others(was.space, @records[index].body, was.records[index].body)
}

spec fn Store.tail_of(self, file: FileId) -> PieceId? {
  if @has(file) { @records[file.record].body.tail } else { none }
}

spec fn Store.has_cut_tail(self, file: FileId) -> Bool {
  @has(file) and @records[file.record].body.is_tail_cut
}

pub spec fn Store.has_best_fit(self, file: FileId) -> Bool {
  if @tail_of(file) is some(tail) { @space.packer.is_best_fit(tail) }
}

// Whether a file that had a tail, and still has one, has it in the same place.
pub spec fn Store.keeps_tail_in_place(self, was: Store, file: FileId) -> Bool {
  if was.tail_of(file) is some(tail) and @tail_of(file) is not none {
    @tail_of(file) == tail and @space.packer.starts_as_in(was.space.packer, tail)
  }
}

// Whether the id's record has moved on to a later file.
pub spec fn Store.has_expired(self, file: FileId) -> Bool {
  file.record < @records.size and file.generation < @records[file.record].generation
}

spec fn Store.keeps_ids_expired(self, was: Store) -> Bool {
  every file: FileId {
    if was.has_expired(file) { @has_expired(file) }
  }
}

// Whether a file could have `count` more bytes, without disturbing the others.
spec fn Store.can_grow(self, file: FileId, count: Int) -> Bool {
  require file.record < @records.size

  body = @records[file.record].body
  count == 0 or @space.has_room_for(body, body.size + count)
}

spec fn each_has_its_own(space: Space, records: [Record]) -> Bool {
  (every i in 0..records.size { space.holds(records[i].body) }) and every i in 0..records.size {
    every j in 0..records.size { i == j or space.are_apart(records[i].body, records[j].body) }
  }
}

spec fn nothing_is_lost(space: Space, records: [Record]) -> Bool {
  space.own_blocks() == records.sum(record => record.body.blocks.size)
    and (every block: Block {
      if space.is_own(block) {
        any i in 0..records.size { records[i].body.blocks.has(block) }
      }
    })
    and every id: PieceId {
      if space.packer.is_tail(id) {
        any i in 0..records.size { records[i].body.tail == id }
      }
    }
}
