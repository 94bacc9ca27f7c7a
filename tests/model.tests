// Runs a store beside a plain list of files. After each step it checks the files' contents and
// forms, where their tails are, any refusal, and the report. Some runs save and load the store too.
// Memory and damaged images have tests of their own.
//
// This sees only what a user of the package does, and finds gaps by sorting the tails.

import random
import tails { BlockCount, FileId, Layout, Place, Problem, Store }

// A file's number is taken modulo the number of files.
type Step =
  | create
  | add(Amount)
  | append(u8, Amount)
  | truncate(u8, Amount)
  | open(u8)
  | close(u8)
  | remove(u8)
  | set_limit(Limit)

// A number of bytes. The last two go by the layout, so that at any block size there are files that
// just fit, or just miss, a record, a gap or a block.
type Amount = bytes(u8) | near_record(Nudge) | near_eighths_of_block(Eighths, Nudge)
type Eighths = Int where 0 <= it <= 24
type Nudge = Int where -2 <= it <= 2

// A limit on blocks. The second is just above, at or just below the number that are in use.
type Limit = blocks(BlockCount) | near_used(Nudge)

data PlainFile {
  id: FileId,
  contents: List<u8> = [],
  is_open: Bool = true,

  // Whether it has been cut shorter, and hasn't grown or been closed since.
  is_cut: Bool = false,
}

data Tail { file: FileId, place: Place, size: Int }
data Gap { place: Place, size: Int }

type World {
  layout: Layout,
  store: Store,
  files: List<PlainFile> = [],
  removed: List<FileId> = [],
  most_files: Size = 0,
  rng: random.Rng = random.new(1),
}

fn World.new(layout: Layout) -> World { World { layout, store: Store.new(layout) } }

fn World.size_of(self, amount: Amount) -> Size {
  match amount {
    :bytes(count) => count
    :near_record(nudge) => max(@layout.record_capacity + nudge, 0)
    :near_eighths_of_block(eighths, nudge) => max(@layout.block_size * eighths / 8 + nudge, 0)
  }
}

fn World.count_of(self, limit: Limit) -> BlockCount {
  match limit {
    :blocks(count) => count
    :near_used(nudge) => max(@blocks_held_except(none) + nudge, 0)
  }
}

fn Step.names_a_file(self) -> Bool {
  match self {
    :create | :add(_) | :set_limit(_) => false
    :append(_, _) | :truncate(_, _) | :open(_) | :close(_) | :remove(_) => true
  }
}

fn World.index_of(self, number: u8) -> Int { Int(number) % @files.size }

fn World.file(self, number: u8) -> read PlainFile { @files[@index_of(number)] }

fn World.take_step(edit self, wanted: Step) {
  // While there are no files, a step that names one makes one.
  step: Step = if wanted.names_a_file() and @files.is_empty() { :create } else { wanted }
  before = copy self
  changed = @apply(step) catch problem {
    expect problem == before.refusal(step)
    @check_nothing_moved(before)
    @check_files()
    return
  }

  expect before.refusal(step) is none
  @most_files = max(@most_files, @files.size)
  @check_removed_ids()
  @check_files()
  @check_partial_reads()
  @check_space()
  if step is :truncate(_, _) | :close(_) {
    expect @store.report().used_blocks() <= before.store.report().used_blocks()
  }

  if changed is some(id) { @check_placement(before, id) } else { @check_nothing_moved(before) }
}

// Takes a step in the store and then in the plain list, and returns any file that it was about.
fn World.apply(edit self, step: Step) -> FileId? fails Problem {
  match step {
    :create => {
      id = @store.create()
      @files.push(PlainFile { id })
      id
    }
    :add(count) => {
      contents = @rng.bytes(@size_of(count))
      id = @store.add(contents)
      @files.push(PlainFile { id, contents, is_open: false })
      id
    }
    :append(number, count) => {
      bytes = @rng.bytes(@size_of(count))
      edit file = @files[@index_of(number)]
      @store.append(file.id, bytes)
      file.contents.extend(bytes)
      if not bytes.is_empty() { file.is_cut = false }
      file.id
    }
    :truncate(number, kept) => {
      size = @size_of(kept)
      edit file = @files[@index_of(number)]
      @store.truncate(file.id, size)
      if size < file.contents.size { file.is_cut = true }
      file.contents.truncate(size)
      file.id
    }
    :open(number) => {
      edit file = @files[@index_of(number)]
      @store.open(file.id)
      file.is_open = true
      file.id
    }
    :close(number) => {
      edit file = @files[@index_of(number)]
      @store.close(file.id)
      (file.is_open, file.is_cut) = (false, false)
      file.id
    }
    :remove(number) => {
      id = @file(number).id
      @store.remove(id)
      @files.remove(@index_of(number))
      @removed.push(id)
      id
    }
    :set_limit(limit) => {
      max_blocks = @count_of(limit)
      @store.set_max_blocks(max_blocks)
      @layout.max_blocks = max_blocks
      none
    }
  }
}

// Says why a step should be refused, if it should.
fn World.refusal(self, step: Step) -> Problem? {
  match step {
    :create | :remove(_) => none
    :add(count) => if @can_hold(none, @size_of(count)) { none } else { :full }
    :set_limit(limit) => if @count_of(limit) < @blocks_held_except(none) { :full } else { none }
    :open(number) => if @file(number).is_open { :already_open } else { none }
    :append(number, _) | :truncate(number, _) | :close(number) if not @file(number).is_open =>
      :not_open
    :append(number, count) => {
      file = @file(number)
      if @can_hold(file.id, file.contents.size + @size_of(count)) { none } else { :full }
    }
    :truncate(number, kept) => {
      if @size_of(kept) > @file(number).contents.size { :past_end } else { none }
    }
    :close(_) => none
  }
}

// Says whether a file of this size could be stored at all, without disturbing the other files.
fn World.can_hold(self, id: FileId?, size: Int) -> Bool {
  if size <= @layout.record_capacity { return true }

  tails = @tails_except(id)
  tail_size = size % @layout.block_size
  needs_block = tail_size > 0 and not @gaps(tails).any(gap => gap.size >= tail_size)
  needed = size / @layout.block_size + Int(needs_block)
  @blocks_held_except(id) + needed <= @layout.max_blocks
}

fn World.blocks_held_except(self, id: FileId?) -> Int {
  owned = @files.filter(file => file.id != id).sum(file => @store.info(file.id).own_blocks)
  owned + blocks_of(@tails_except(id)).size
}

fn World.check_files(self) {
  expect @store.layout() == @layout
  expect Set.of(@store.files()) == Set.of(@files.map(file => file.id))
  expect not @removed.any(id => @store.has(id))

  for file in @files {
    size = file.contents.size
    info = @store.info(file.id)
    expect @store.read(file.id) == file.contents
    expect info.size == size and info.is_open == file.is_open
    expect info.own_blocks <= size.ceil_div(@layout.block_size)
    if file.is_open { continue }

    if size <= @layout.record_capacity {
      expect info.form == :in_record and info.own_blocks == 0
    } else {
      expect info.own_blocks == size / @layout.block_size
      expect (info.form is :packed(_)) == (size % @layout.block_size > 0)
    }
  }
}

// Every call refuses a removed file's id. The checks that follow see that none changed anything.
fn World.check_removed_ids(edit self) {
  var buffer = [u8(7); 2]
  for id in @removed {
    expect @store.open(id) fails :missing
    expect @store.append(id, "") fails :missing
    expect @store.append(id, "x") fails :missing
    expect @store.truncate(id, 0) fails :missing
    expect @store.close(id) fails :missing
    expect @store.remove(id) fails :missing
    expect @store.info(id) fails :missing
    expect @store.read(id) fails :missing
    expect @store.read_at(id, 0, edit buffer) fails :missing
    expect buffer == [7, 7]
  }
}

// Reads a random part of each file, which may start or stop past its end.
fn World.check_partial_reads(edit self) {
  for file in @files {
    size = file.contents.size
    offset = @rng.below(size + 3)
    blank = List.filled(@rng.below(size + 3), u8(7))
    wanted = file.contents[min(offset, size)..].first_items(blank.size)

    var buffer = copy blank
    expect @store.read_at(file.id, offset, edit buffer) == wanted.size
    expect buffer[..wanted.size] == wanted and buffer[wanted.size..] == blank[wanted.size..]
  }
}

// Every block in use belongs to a file or holds a tail, and the report says so.
fn World.check_space(self) {
  report = @store.report()
  tails = @tails()
  expect report.shared_blocks == blocks_of(tails).size
  expect report.own_blocks == @files.sum(file => @store.info(file.id).own_blocks)
  expect report.used_blocks() == @store.used_blocks()
  expect report.used_blocks() <= min(@layout.max_blocks, report.rounded_blocks)

  expect report.files == @files.size and report.packed_tails == tails.size
  expect report.inline_files == @files.count(file => @store.info(file.id).form == :in_record)
  expect report.content_bytes == @files.sum(file => file.contents.size)
  expect report.rounded_bytes()
    == @files.sum(file => file.contents.size.round_up(@layout.block_size))
  expect report.used_bytes()
    == report.used_blocks() * @layout.block_size + @files.size * @layout.record_capacity
}

fn World.check_nothing_moved(self, before: World) {
  expect @store.report() == before.store.report()
  expect @files.all(file => @store.info(file.id) == before.store.info(file.id))
}

// No other file's tail has moved. This file's has the best fit if it's new, has grown, or was cut
// and is now closed. Otherwise it's where it was.
fn World.check_placement(self, before: World, id: FileId) {
  neighbors = before.tails_except(id)
  expect @tails_except(id) == neighbors

  tail = @tail_of(id) else return
  info = @store.info(id)
  was_cut = before.files.any(file => file.id == id and file.is_cut)
  if before.tail_of(id) is some(earlier)
      and info.size <= before.store.info(id).size
      and (info.is_open or not was_cut) {
    expect tail.place == earlier.place
    return
  }

  gaps = @gaps(neighbors).filter(gap => gap.size >= tail.size)
  if gaps.map(gap => gap.size).min() is some(size) {
    expect gaps.has(Gap { place: tail.place, size })
  } else {
    expect not blocks_of(neighbors).has(tail.place.block) and tail.place.offset == 0
  }
}

fn World.tails(self) -> List<Tail> {
  @files.filter_map(file => {
    :packed(place) = @store.info(file.id).form else return none
    Tail { file: file.id, place, size: file.contents.size % @layout.block_size }
  })
}

fn World.tail_of(self, id: FileId) -> Tail? { @tails().first_where(tail => tail.file == id) }

fn World.tails_except(self, id: FileId?) -> List<Tail> { @tails().filter(tail => tail.file != id) }

// Returns each run of bytes that no tail covers, in the blocks that these tails are in.
fn World.gaps(self, tails: [Tail]) -> List<Gap> {
  var gaps = List<Gap>()
  for block in blocks_of(tails) {
    var offset = 0
    in_block = tails.filter(tail => tail.place.block == block)
    for tail in in_block.sorted_by(tail => tail.place.offset) {
      gaps.push(Gap { place: Place { block, offset }, size: tail.place.offset - offset })
      offset = tail.place.offset + tail.size
    }

    gaps.push(Gap { place: Place { block, offset }, size: @layout.block_size - offset })
  }

  // No tail overlaps another, or runs past the end of its block.
  expect gaps.all(gap => gap.size >= 0)
  gaps.filter(gap => gap.size > 0)
}

fn blocks_of(tails: [Tail]) -> Set<u32> { Set.of(tails.map(tail => tail.place.block)) }

// Saves the store, and carries on with the one that its image gives.
fn World.reload(edit self) {
  image = @store.save()
  saved_blocks = @store.report().used_blocks()
  expect image.size <= @files.sum(file => file.contents.size) + 32 * @most_files + 1000

  @store = Store.load(image)
  for edit file in @files { (file.is_open, file.is_cut) = (false, false) }
  expect @store.report().used_blocks() <= saved_blocks
  @check_removed_ids()
  @check_files()
  @check_space()
  @check_gaps_are_closed()
}

// Each shared block's free bytes are all at its end, and no two blocks' tails would fit in one.
fn World.check_gaps_are_closed(self) {
  tails = @tails()
  expect @gaps(tails).all(gap => gap.place.offset + gap.size == @layout.block_size)

  filled = blocks_of(tails).map(block => {
    tails.filter(tail => tail.place.block == block).sum(tail => tail.size)
  })

  if filled.sorted() is [least, next, ..] { expect least + next > @layout.block_size }
}

// Unlike `reload`, this leaves the store its gaps and its open files.
fn World.check_image(self) {
  var loaded = copy self
  loaded.reload()
}

fn World.check_nothing_is_left_after_removing_all(edit self) {
  while not @files.is_empty() { @take_step(:remove(0)) }
  expect @store.report().used_bytes() == 0
}

type SmallLayout = Layout where it.block_size <= 64

test "any steps keep the rules" (layout: SmallLayout, steps: List<Step>) {
  var world = World.new(layout)
  for step in steps { world.take_step(step) }
  world.check_nothing_is_left_after_removing_all()
}

test "any steps keep the rules with the default layout" (steps: List<Step>) {
  set_time_limit(120s)
  var world = World.new(Layout {})
  for step in steps { world.take_step(step) }
  world.check_nothing_is_left_after_removing_all()
}

test "a loaded store keeps the rules through any more steps" (
  layout: SmallLayout,
  lives: [List<Step>; 3],
) {
  var world = World.new(layout)
  for steps in lives {
    for step in steps { world.take_step(step) }
    world.reload()
  }

  world.check_nothing_is_left_after_removing_all()
}

// Random runs seldom fill several blocks so exactly that the order of loading matters.
test "blocks that are exactly full load, whichever files' tails they hold" {
  var rng = random.new(each(0..100))
  var world = World.new(Layout { block_size: 20, record_capacity: 1, max_blocks: 5 })
  var sizes = List<u8>()
  for _ in 0..5 {
    (first, second) = (rng.between(2, 9), rng.between(2, 9))
    sizes.extend([u8(first), u8(second), u8(20 - first - second)])
  }

  for _ in sizes { world.take_step(:create) }
  var files = List.filled_by(sizes.size, file => u8(file))
  rng.shuffle(edit files)
  for at, file in files {
    world.take_step(:append(file, :bytes(sizes[at])))
    world.take_step(:close(file))
  }

  expect world.store.report().content_bytes == 5 * 20
  world.reload()
  world.reload()
}

// Random runs seldom have another file take just the space that one has given up.
test "a file that's cut down and grows again keeps the rules, at every small size" {
  max_blocks = each(1..=3)
  first = each(0..=9)
  for kept in 0..=first {
    for other in 0..=7 {
      for added in 0..=5 {
        var world = World.new(Layout { block_size: 4, record_capacity: 2, max_blocks })
        world.take_step(:add(:bytes(u8(first))))
        world.take_step(:open(0))
        world.take_step(:truncate(0, :bytes(u8(kept))))
        world.take_step(:add(:bytes(u8(other))))
        world.take_step(:append(0, :bytes(u8(added))))
        world.take_step(:close(0))
      }
    }
  }
}

// Random runs seldom cut a packed tail, or change the gaps between that and closing its file.
test "a tail that's cut keeps the rules, whatever happens before it's closed" (
  sizes: [u8; 6],
  gone: u8,
  file: u8,
  kept: u8,
  meanwhile: [Step; 2],
) {
  var world = World.new(Layout { block_size: 16, record_capacity: 1 })
  for size in sizes { world.take_step(:add(:bytes(size % 40))) }
  world.take_step(:remove(gone))
  if each(false, true) { world.take_step(:set_limit(:near_used(0))) }

  index = file % 5
  world.take_step(:open(index))
  world.take_step(:truncate(index, :bytes(u8(kept % (world.files[index].contents.size + 1)))))
  for step in meanwhile { world.take_step(step) }
  for at in 0..world.files.size { world.take_step(:close(u8(at))) }
}

// Generated lists are short, and seldom crowd a block or fill a store. These runs do both.
test "long, crowded runs keep the rules" {
  set_time_limit(120s)
  (block_size, record_capacity) = each((1, 0), (7, 0), (16, 4), (16, 15), (40, 3))
  layout = Layout { block_size, record_capacity, max_blocks: each(2, 5, 1000) }
  LongRun { layout, seed: each(0..3), sizes: :mostly_small }.check()
}

test "long, crowded runs keep the rules with large blocks" {
  set_time_limit(120s)
  (block_size, record_capacity) = each((1000, 500), (4096, 128), (65_535, 0), (65_536, 700))
  layout = Layout { block_size, record_capacity, max_blocks: each(1, 5, 1000) }
  LongRun { layout, seed: each(0..2), sizes: :near_edges, steps_per_image: 10 }.check()
}

// The limit stays close to the blocks in use, so it's often below the most that there have been.
test "long runs keep the rules while the limit goes up and down" {
  set_time_limit(120s)
  (block_size, record_capacity) = each((1, 0), (7, 0), (16, 4), (40, 3))
  layout = Layout { block_size, record_capacity }
  LongRun { layout, seed: each(0..3), sizes: :under_two_blocks, changes_limit: true }.check()
}

data LongRun {
  layout: Layout,
  seed: Int,
  sizes: Sizes,
  changes_limit: Bool = false,
  steps_per_image: Int = 1,
}

fn LongRun.check(self) {
  var world = World.new(@layout), rng = random.new(@seed)
  for at in 0..600 {
    file = u8(rng.below(256))
    size = @sizes.draw(edit rng, @layout.block_size)
    world.take_step(world.random_step(edit rng, file, size))
    if @changes_limit and rng.chance(0.2) {
      world.take_step(:set_limit(:near_used(rng.below(5) - 2)))
    }

    if at % @steps_per_image == 0 { world.check_image() }
  }

  world.check_nothing_is_left_after_removing_all()
}

// How a long run picks its sizes. Only `near_edges` suits large blocks.
type Sizes = mostly_small | under_two_blocks | near_edges

fn Sizes.draw(self, edit rng: random.Rng, block_size: Int) -> Amount {
  match self {
    :mostly_small =>
      :bytes(u8(rng.below(if rng.chance(0.8) { block_size / 2 + 2 } else { 3 * block_size })))
    :under_two_blocks => :bytes(u8(rng.below(2 * block_size)))
    :near_edges => {
      nudge = if rng.chance(0.5) { 0 } else { rng.below(5) - 2 }
      match rng.below(8) {
        0 => :bytes(u8(rng.below(256)))
        1 => :near_record(nudge)
        2 => :near_eighths_of_block(rng.below(25), nudge)
        else => :near_eighths_of_block(rng.below(5), nudge)
      }
    }
  }
}

// Removing gets likelier as files are added, so there are never more than 20.
fn World.random_step(self, edit rng: random.Rng, file: u8, size: Amount) -> Step {
  match rng.below(16) {
    0..=4 => :append(file, size)
    5..=6 => :truncate(file, size)
    7..=9 => :open(file)
    10..=13 => :close(file)
    _ if rng.below(20) < @files.size => :remove(file)
    else => if rng.chance(0.5) { :add(size) } else { :create }
  }
}
