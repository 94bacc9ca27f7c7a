// Asking for a store's layout and changing its limit, as a user sees them.

import tails { Layout, Store }

test "a store has the layout that it was made with, and so does one that's loaded" (
  layout: Layout,
) {
  store = Store.new(layout)
  expect store.layout() == layout and Store.load(store.save()).layout() == layout
}
