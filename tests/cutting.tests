// Cutting files down, as a user sees it.

import tails { FileId, Layout, Place, Store }
import ./helpers { mail }

fn cut(edit store: Store, file: FileId, size: Size) {
  store.open(file)
  store.truncate(file, size)
  store.close(file)
}

fn place_of(store: Store, file: FileId) -> Place {
  :packed(place) = store.info(file).form else panic("the file has no packed tail")
  place
}

test "files that are cut down give their blocks back" {
  var store = Store.new()
  files = List.filled_by(10_000, seed => store.add(mail(4000, seed)))
  for file in files { cut(edit store, file, 200) }

  for seed, file in files { expect store.read(file) == mail(4000, seed)[..200] }
  expect store.report().used_bytes() == 3_328_000 and store.report().used_blocks() == 500
  expect store.set_max_blocks(499) fails :full
  store.set_max_blocks(500)
}

test "a tail that's cut moves to the smallest gap, and no other tail moves" {
  var store = Store.new()
  [first, second, third] = [8096, 3000, 3800].map(size => store.add(mail(size))) else panic("three")
  (second_place, third_place) = (place_of(store, second), place_of(store, third))
  expect store.report().used_blocks() == 4

  cut(edit store, first, 4296)
  expect place_of(store, first) == Place { block: third_place.block, offset: 3800 }
  expect place_of(store, second) == second_place and place_of(store, third) == third_place
  expect store.read(first) == mail(8096)[..4296]

  report = store.report()
  expect report.used_bytes() == 12_672 and report.used_blocks() == 3 and report.shared_blocks == 2
}

test "cutting works in a full store, and makes room in it" {
  var store = Store.new(Layout { max_blocks: 2 })
  first = store.add(mail(4000))
  second = store.add(mail(4000))

  cut(edit store, first, 200)
  expect store.report().used_blocks() == 2
  cut(edit store, second, 200)
  expect store.report().used_blocks() == 1
  _ = store.add(mail(4096))
}

test "a tail keeps its place unless it has been cut shorter" {
  var store = Store.new()
  [first, second, third] = [3000, 1000, 3000].map(size => store.add(mail(size))) else panic("three")
  store.remove(first)
  place = place_of(store, second)

  store.open(second)
  store.close(second)
  cut(edit store, second, 1000)
  expect place_of(store, second) == place and store.report().used_blocks() == 2

  cut(edit store, second, 999)
  expect place_of(store, second) == Place { block: place_of(store, third).block, offset: 3000 }
  expect store.read(second) == mail(1000)[..999] and store.report().used_blocks() == 1
}

test "a tail that's cut stays put until it's closed, and then joins its own space to a gap" {
  var store = Store.new()
  first = store.add(mail(1000, 1))
  second = store.add(mail(2000))
  third = store.add(mail(1000, 2))
  block = place_of(store, second).block
  store.remove(first)

  store.open(second)
  store.truncate(second, 1500)
  expect place_of(store, second) == Place { block, offset: 1000 }

  store.close(second)
  expect place_of(store, second) == Place { block, offset: 0 }
  expect place_of(store, third) == Place { block, offset: 3000 }
  expect store.read(second) == mail(2000)[..1500] and store.read(third) == mail(1000, 2)
  expect store.used_blocks() == 1
}

// The store is full, with two tails in each block. The second file is open, and cut to 300 bytes.
fn full_store_with_a_cut_tail() -> (Store, [FileId; 4]) {
  var store = Store.new(Layout { max_blocks: 2 })
  files = [
    store.add(mail(3000)),
    store.add(mail(1000)),
    store.add(mail(3500)),
    store.add(mail(500)),
  ]
  store.open(files[1])
  store.truncate(files[1], 300)
  (store, files)
}

test "a tail that's cut gets the best of the gaps that there are when it's closed" {
  var (store, files) = full_store_with_a_cut_tail()
  store.remove(files[3])
  store.close(files[1])
  expect place_of(store, files[1]) == Place { block: place_of(store, files[2]).block, offset: 3500 }
}

test "a tail that's cut and then appended to isn't placed again when it's closed" {
  var (store, files) = full_store_with_a_cut_tail()
  store.append(files[1], mail(10))
  store.remove(files[3])
  store.close(files[1])
  expect store.read(files[1]) == mail(1000)[..300] + mail(10)
  expect place_of(store, files[1]) == Place { block: place_of(store, files[0]).block, offset: 3000 }
}

test "tails that are cut and still open are packed together on loading" {
  var store = Store.new()
  files = List.filled_by(2, seed => store.add(mail(4000, seed)))
  for file in files {
    store.open(file)
    store.truncate(file, 200)
  }

  expect store.used_blocks() == 2
  loaded = Store.load(store.save())
  expect loaded.used_blocks() == 1
  for seed, file in files {
    expect not loaded.info(file).is_open and loaded.read(file) == mail(4000, seed)[..200]
  }
}
