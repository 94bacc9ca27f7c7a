// The report counts only blocks and records, so these check the memory that a store really holds.

import tails { Layout, Store }
import tasks

// The store has 64 KB of blocks.
test "files that were once large take little memory after they're cut down" {
  tasks.isolated(limits: tasks.Limits { memory: 1 << 20 }, () => {
    var store = Store.new(Layout { block_size: 16, record_capacity: 4, max_blocks: 4096 })
    large = List.filled(16 * 4096, u8('x'))
    for _ in 0..300 {
      file = store.create()
      store.append(file, large)
      store.truncate(file, 3)
      store.close(file)
    }

    expect store.report().used_bytes() == 300 * 4
  })
}
