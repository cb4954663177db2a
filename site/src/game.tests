import json
import test_tabs { css }
import ./player { open_with, piece }
import ./samples { at }

with test_tabs

fn played_to_wednesday() -> Week {
  var played = Week(:solo, 1)
  played.close_door()
  played.close_door()
  played
}

test "a move in a tab that slept through two days doesn't erase them" {
  tab = open_with([at(:milk, 300, 200)])
  tab.store(:local, "week", json.encode(played_to_wednesday()), is_heard: false)
  tab.press_in(piece(:milk), "e")
  tab.reload()
  expect tab.texts(css(".note h2")) == ["Wednesday"]
}
