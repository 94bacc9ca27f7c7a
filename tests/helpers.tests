// The contents and the store that several of these tests start from.

import tails { FileId, Store }

// Each byte differs from the next, so that bytes which end up in the wrong place show.
pub fn mail(size: Size, seed: Int = 0) -> List<u8> {
  List.filled_by(size, at => u8((seed + size + at) % 251))
}

// The third file is still open.
pub fn three_files() -> (Store, List<FileId>) {
  var store = Store.new()
  files: List<FileId> = [store.add("seen"), store.add("mail ".repeat(200)), store.create()]
  store.append(files[2], "line\n".repeat(1000))
  store.truncate(files[2], 4500)
  (store, files)
}
