// What a caller does with ids. test/importer.sh also runs this in a project of its own, since the
// compiler lets a package's own tests do more with its types than it lets an importer.

import tails { FileId, Store }

test "ids can be compared, and be the keys of a Map or a Set" {
  var store = Store.new(), names = Map<FileId, Text>()
  gone = store.add("old")
  store.remove(gone)
  letter = store.add("letter")
  flags = store.add("seen")
  names[letter] = "1.eml"
  names[flags] = "1.flags"

  expect letter != flags and letter != gone and not names.has(gone)
  expect Set.of(store.files()) == Set.of([letter, flags])
  expect store.files().filter_map(file => names.get(file)).sorted() == ["1.eml", "1.flags"]
}

test "an id's text finds its file again" {
  var store = Store.new()
  _ = store.add("first")
  store.remove(store.add("old"))
  letter = store.add("letter")

  expect letter.text() == "1-1"
  expect FileId.from_text("1-1") is some(file) and store.read(file) == "letter"
}

test "the largest id's text is read back, and has under 40 characters" {
  text = "{1 << 56}-{1 << 56}"
  expect FileId.from_text(text)?.text() == text and text.size == 35
}

test "text that isn't just how an id prints is refused" {
  for text in ["", "-", "1", "1-", "-1", "1-1 ", " 1-1", "1-1\n", "1-1-1", "a-1", "1_0-1", "１-1"] {
    expect FileId.from_text(text) is none
  }

  for number in ["01", "00", "+1", "-0", "-1", "{(1 << 56) + 1}", "9".repeat(30)] {
    expect FileId.from_text("{number}-0") is none and FileId.from_text("0-{number}") is none
  }
}
