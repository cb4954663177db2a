import test_tabs { css }
import ./player { open_with, pick_up, piece, place_of, point }
import ./samples { at }

with test_tabs

test "the shopping can be shelved and turned by keyboard" {
  tab = open_with([at(:jam, 100, 579)])
  tab.focus(piece(:jam))
  for (key, place) in [
    ("up", "100 301 0"),
    ("up", "100 293 0"),
    ("right", "108 293 0"),
    ("down", "108 301 0"),
    ("left", "100 301 0"),
    ("q", "100 301 345"),
    ("ctrl+z", "100 301 0"),
    ("e", "100 301 15"),
  ] {
    tab.press(key)
    expect place_of(tab, :jam) == place
  }
}

test "a held item can be turned, and Escape puts it back" {
  tab = open_with([at(:milk, 100, 100)])
  pick_up(tab, 100, 100)
  tab.press("e")
  point(tab, 300, 200)
  expect place_of(tab, :milk) == "300 200 15"
  tab.press("escape")
  point(tab, 400, 200)
  tab.pointer_up()
  expect place_of(tab, :milk) == "100 100 0" and tab.is_disabled("Undo")
}

test "the keys do nothing behind the rules" {
  tab = open_with([at(:milk, 100, 100)])
  tab.focus(piece(:milk))
  tab.click("How to play")
  expect tab.has_text(css("dialog"), "A coat of fur costs 2, a missed dinner 5")
  tab.press("e")
  tab.click("Back to the fridge")
  expect place_of(tab, :milk) == "100 100 0"
}
