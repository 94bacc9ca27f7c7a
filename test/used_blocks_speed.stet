// Checks that `used_blocks` stays quick as a store grows, by calling it after each file is added.
import tails { Store }

const file_count = 200_000

fn main() {
  mail = "x".repeat(1000)
  var start = Clock.monotonic(), store = Store.new()
  for _ in 0..file_count { _ = store.add(mail) }

  // With the calls, adding may take twice as long as it just did without them, plus one second in
  // case the machine is busy. If each call looked at every file, it would take about a minute.
  allowed = (Clock.monotonic() - start) * 2 + 1s

  store = Store.new()
  start = Clock.monotonic()
  for count in 1..=file_count {
    _ = store.add(mail)
    if store.used_blocks() != count.ceil_div(4) { panic("four files share each block") }
    if count % 1000 == 0 and Clock.monotonic() - start > allowed {
      panic("asking took over {allowed}, after only {count} files")
    }
  }
}
