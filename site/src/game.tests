import test_tabs
import ./player { notices, open_with, piece, place_of }
import ./samples { at }

with test_tabs

test "a save that's damaged, or that couldn't be written, isn't taken for another tab's" {
  tab = open_with([at(:milk, 300, 200)])
  if each(true, false) {
    tab.store(:local, "week", "mold")
  } else {
    tab.set_storage_full(true)
    tab.press_in(piece(:milk), "e")
    tab.set_storage_full(false)
  }

  before = place_of(tab, :milk)
  tab.press_in(piece(:milk), "e")
  after = place_of(tab, :milk)
  expect after != before and notices(tab).is_empty()
  tab.reload()
  expect place_of(tab, :milk) == after
}
