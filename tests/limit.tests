// Asking for a store's layout and changing its limit, as a user sees them.

import tails { Layout, Store }
import ./helpers { mail }

test "a store has the layout that it was made with, and so does one that's loaded" (
  layout: Layout,
) {
  store = Store.new(layout)
  expect store.layout() == layout and Store.load(store.save()).layout() == layout
}

test "a higher limit makes room at once" {
  var store = Store.new(Layout { max_blocks: 1 })
  first = store.add(mail(4096))
  expect store.add(mail(1000)) fails :full

  store.set_max_blocks(2)
  _ = store.add(mail(1000))
  _ = store.add(mail(3096))
  expect store.add(mail(129)) fails :full
  _ = store.add(mail(128))
  expect store.read(first) == mail(4096)
}

test "a lower limit holds at once, and leaves the files and the report alone" {
  var store = Store.new()
  file = store.add(mail(5000))
  (info, report) = (store.info(file), store.report())

  store.set_max_blocks(3)
  expect store.layout() == Layout { block_size: 4096, record_capacity: 128, max_blocks: 3 }
  expect store.info(file) == info and store.report() == report
  expect report.used_bytes() == 8320 and report.used_blocks() == 2

  expect store.add(mail(8192)) fails :full
  _ = store.add(mail(4096))
  expect store.add(mail(3193)) fails :full
  _ = store.add(mail(3192))
}

test "the limit counts the blocks in use, and not those that have been freed" {
  var store = Store.new()
  files = List.filled_by(10, _ => store.add(mail(4096)))
  for file in files[..9] { store.remove(file) }

  store.set_max_blocks(2)
  if each(false, true) { store = Store.load(store.save()) }
  _ = store.add("x".repeat(4096))
  expect store.add(mail(4096)) fails :full
  expect store.read(files[9]) == mail(4096)
  for file in files[..9] { expect store.read(file) fails :missing }
}

test "an open file stays open, and grows into a higher limit" {
  var store = Store.new(Layout { max_blocks: 1 })
  file = store.create()
  store.append(file, mail(4096))
  expect store.append(file, "x") fails :full

  store.set_max_blocks(2)
  expect store.info(file).is_open
  store.append(file, "x")
  store.close(file)
  expect store.info(file).size == 4097
  expect store.report().used_blocks() == 2 and store.report().shared_blocks == 1
}

test "an image has the limit that its store had when it was saved" {
  var store = Store.new(Layout { max_blocks: 1 })
  _ = store.add(mail(1000))
  earlier = store.save()
  store.set_max_blocks(3)

  var loaded = Store.load(store.save())
  expect Store.load(earlier).layout().max_blocks == 1 and loaded.layout().max_blocks == 3
  _ = loaded.add(mail(8192))
  expect loaded.add(mail(4096)) fails :full
}

test "the limit has the same range as a new store's" {
  var store = Store.new()
  store.set_max_blocks(0)
  _ = store.add(mail(128))
  expect store.add(mail(129)) fails :full

  store.set_max_blocks(4_294_967_296)
  expect store.layout() == Layout {}
  _ = store.add(mail(129))
}

test "a limit below the blocks in use is refused, and changes nothing" {
  var store = Store.new(Layout { max_blocks: 5 })
  file = store.add(mail(5000))
  image = store.save()
  expect store.set_max_blocks(each(0, 1)) fails :full
  expect store.layout().max_blocks == 5 and store.save() == image

  store.set_max_blocks(2)
  expect Store.load(store.save()).read(file) == mail(5000)
}

test "a block that an open file keeps counts against a new limit until it's closed" {
  var store = Store.new()
  file = store.create()
  store.append(file, mail(1000))
  store.truncate(file, 10)
  expect store.set_max_blocks(0) fails :full

  store.close(file)
  store.set_max_blocks(0)
  expect store.read(file) == mail(1000)[..10]
}

test "saving and loading closes the gaps, so that a lower limit is accepted" {
  var store = Store.new()
  files = List.filled_by(4, _ => store.add(mail(2000)))
  store.remove(files[1])
  store.remove(files[3])
  expect store.set_max_blocks(1) fails :full

  var loaded = Store.load(store.save())
  loaded.set_max_blocks(1)
  expect loaded.report().used_bytes() == 4352
}

test "small files that grow can fill the limit while they're open" {
  var store = Store.new(Layout { max_blocks: 10 })
  files = List.filled_by(10, _ => store.add(mail(200)))
  expect store.used_blocks() == 1

  for file in files {
    store.open(file)
    store.append(file, "x")
  }

  expect store.used_blocks() == 10
  expect store.add(mail(129)) fails :full

  for file in files { store.close(file) }
  expect store.used_blocks() == 1
  expect store.add(mail(129)) succeeds
}
