import test_tabs
import ./steps { open_drawn_trio, read_slip, verdict }

with test_tabs

test "a draw outlasts a browser that's killed just after a slip was opened" {
  tab = open_drawn_trio()
  expect read_slip(tab, "Ben") == "Cleo"

  // That can lose the last minute of this area.
  for key in tab.stored_keys(:local) { tab.store(:local, key, none, is_heard: false) }
  tab.reload()
  expect tab.is_visible("The names are drawn") and tab.is_visible("has their slip")
}
