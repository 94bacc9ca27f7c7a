// Follows one file through its forms, and then fills a store with a made-up mail folder.
import random
import tails { FileId, Store }

fn describe(store: Store, file: FileId, event: Str) {
  info = store.info(file)
  blocks = info.own_blocks.with_noun("block", "blocks")
  place = match info.form {
    :in_record => "in its record"
    :in_blocks => "in {blocks} of its own"
    :packed(tail) => "in {blocks} of its own, and shared block {tail.block} from byte {tail.offset}"
  }

  Console.print("{event.pad_end(10)} {"{info.size}".pad_start(4)} bytes {place}")
}

fn follow_one_file() {
  var store = Store.new()
  _ = store.add("A neighbor, which starts a shared block. ".repeat(10))

  log = store.create()
  store.append(log, "started\n")
  describe(store, log, "created")

  store.append(log, "working\n".repeat(600))
  describe(store, log, "appended")
  store.close(log)
  describe(store, log, "closed")

  store.open(log)
  store.truncate(log, 8)
  store.close(log)
  describe(store, log, "truncated")
}

fn fill_mail_folder() {
  var store = Store.new(), rng = random.new(1)

  // The store has no names of its own, so a Map gives them.
  var folder = Map<Text, FileId>()
  for number in 0..5000 {
    lines = rng.between(5, if rng.chance(0.9) { 40 } else { 300 })
    folder["{number}.eml"] =
      store.add("This line stands for a line of the message.\n".repeat(lines))
    folder["{number}.flags"] = store.add("seen\n")
  }

  Console.print("{store.report()}")
}

fn main() {
  follow_one_file()
  Console.print("")
  fill_mail_folder()
}
