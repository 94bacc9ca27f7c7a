// The harms that must never happen, in terms of the calls that a user makes. This file is only here
// for its proofs, and the package's users can't import it.
import ./core/packer
import ./tails { BlockCount, FileId, ImageProblem, Layout, Problem, Store }

pub type Call =
  | create
  | add(List<u8>)
  | open(FileId)
  | close(FileId)
  | append(FileId, List<u8>)
  | truncate(FileId, Size)
  | remove(FileId)
  | set_max_blocks(BlockCount)

// Nothing that's done to other files or to the limit changes mine, be it accepted or refused.
pub fn change_others_then_read(edit store: Store, mine: FileId, calls: [Call]) -> List<u8>
    fails Problem {
  require store.has(mine)
  claim succeeds and result == (old store).contents(mine)

  for call in calls {
    invariant store.has(mine) and store.contents(mine) == (old store).contents(mine)

    if call.file() != mine {
      call.make(edit store) catch _ {}
    }
  }

  store.read(mine)
}

// A file that I cut down and add to reads back as I edited it, whatever forms it goes through.
pub fn edit_then_read(edit store: Store, file: FileId, kept: Size, added: [u8]) -> List<u8>
    fails Problem {
  claim if succeeds { result == (old store).contents(file)[..kept] + added }

  store.open(file)
  store.truncate(file, kept)
  store.append(file, added)
  store.close(file)
  store.read(file)
}

// A file that I cut down ends up with the smallest gap that its tail fits, however full the store
// is. If I cut nothing off, its tail stays where it was.
pub fn cut_down(edit store: Store, file: FileId, kept: Size) fails Problem {
  spec size = (old store).contents(file).size

  claim if (old store).info(file) returns info and not info.is_open and kept <= size { succeeds }
  claim if succeeds and kept < size { store.has_best_fit(file) }
  claim if kept == size { store.keeps_tail_in_place(old store, file) }
  claim store.leaves_others_alone(old store, file)

  store.open(file)
  store.truncate(file, kept)
  store.close(file)
}

// A removed file's id never lets me read a file that came later.
pub fn remove_then_change(edit store: Store, file: FileId, calls: [Call]) fails Problem {
  claim if succeeds { store.read(file) fails :missing }

  store.remove(file)
  for call in calls {
    invariant store.has_expired(file)

    call.make(edit store) catch _ {}
  }
}

// A new store never refuses a file that its blocks could hold.
pub fn add_to_new_store(layout: Layout, contents: [u8]) fails Problem {
  claim if contents.size <= layout.max_blocks * layout.block_size { succeeds }

  var store = Store.new(layout)
  _ = store.add(contents)
}

// Once I've set a quota, nothing takes the store past it until I set another.
pub fn set_quota_then_change(edit store: Store, quota: BlockCount, calls: [Call]) fails Problem {
  claim if succeeds {
    if store.report() returns report { report.used_blocks() <= quota }
  }

  store.set_max_blocks(quota)
  for call in calls {
    invariant store.layout().max_blocks == quota

    if call is not :set_max_blocks(_) {
      call.make(edit store) catch _ {}
    }
  }
}

// What I saved is what I load, and it always loads, in no more blocks.
pub fn save_then_load(store: Store) -> Store fails ImageProblem {
  claim succeeds and result.is_copy_of(store) and result.layout() == store.layout()

  Store.load(store.save())
}

// No bytes make loading panic, however they're split. Whatever it returns keeps Store's claims.
pub fn load_any_pieces(pieces: [List<u8>]) -> Store fails ImageProblem {
  claim never panics except [packer.Packer.new_piece]
  claim if succeeds { result.is_closed_and_tight() }

  var rest = pieces
  Store.load_from(() => {
    piece = try rest.first()
    rest = rest[1..]
    piece
  })
}

// Nor does saving in pieces panic, and it has no way of its own to fail.
pub fn save_in_pieces(store: Store) {
  claim never panics
  claim terminates

  store.save_with(_ => {})
}

fn Call.file(self) -> FileId? {
  match self {
    :create | :add(_) | :set_max_blocks(_) => none
    :open(file) | :close(file) | :append(file, _) | :truncate(file, _) | :remove(file) => file
  }
}

fn Call.make(self, edit store: Store) fails Problem {
  match self {
    :create => _ = store.create()
    :add(contents) => _ = store.add(contents)
    :open(file) => store.open(file)
    :close(file) => store.close(file)
    :append(file, bytes) => store.append(file, bytes)
    :truncate(file, size) => store.truncate(file, size)
    :remove(file) => store.remove(file)
    :set_max_blocks(count) => store.set_max_blocks(count)
  }
}
