// What a caller does with ids. test/importer.sh also runs this in a project of its own, since the
// compiler lets a package's own tests do more with its types than it lets an importer.

import tails { FileId, Store }

test "ids can be compared, and be the keys of a Map or a Set" {
  var store = Store.new(), names = Map<FileId, Text>()
  gone = store.add("old")
  store.remove(gone)
  letter = store.add("letter")
  flags = store.add("seen")
  names[letter] = "1.eml"
  names[flags] = "1.flags"

  expect letter != flags and letter != gone and not names.has(gone)
  expect Set.of(store.files()) == Set.of([letter, flags])
  expect store.files().filter_map(file => names.get(file)).sorted() == ["1.eml", "1.flags"]
}
