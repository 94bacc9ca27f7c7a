// A file's id, and its text.

part of tails

// Refers to a file. Once the file is removed, its id never finds anything again. Nothing ties an id
// to one store, so use it only with the store that it came from, and those loaded from its images.
pub type FileId { record: Size, generation: Size }

FileId is Equal

// Returns the id as text, such as "12-0", which callers can save.
pub fn FileId.text(self) -> Text {
  claim result.size <= 40 and every byte in result.bytes { ' ' < byte <= '~' }

  "{@record}-{@generation}"
}

// Returns the id that has this text, or none if no id has it.
pub fn FileId.from_text(text: Str) -> FileId? {
  claim never panics
  claim every file: FileId { (result == file) == (text == file.text()) }

  (record, generation) = text.cut('-')
  file = FileId {
    record: try Size.of(try record.to_int()),
    generation: try Size.of(try (try generation).to_int()),
  }

  // A number has other spellings, such as "+1" and "01".
  if file.text() == text { file } else { none }
}
