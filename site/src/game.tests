import json
import test_tabs { css }
import ./player { ask_for_plan, open_with, piece, place_of, sleep_on_it }
import ./samples { at }

with test_tabs

fn played_to_wednesday() -> Week {
  var played = Week(:solo, 1)
  played.close_door()
  played.close_door()
  played
}

test "a move in a tab that slept through two days doesn't erase them" {
  tab = open_with([at(:milk, 300, 200)])
  tab.store(:local, "week", json.encode(played_to_wednesday()), is_heard: false)
  tab.press_in(piece(:milk), "e")
  tab.reload()
  expect tab.texts(css(".note h2")) == ["Wednesday"]
}

type Step = turn | slide | face_door | hint | plan | undo | close_door | new_week | replay

test "whatever is done in a tab that slept, it catches up and leaves the newer game alone" {
  set_time_limit(120s)
  step = Step.all[each(0..Step.all.size)]
  tab = open_with([at(:milk, 300, 200, heading: 12)], day: if step == :replay { 7 } else { 0 })
  tab.press_in(piece(:milk), "e")
  newer = json.encode(played_to_wednesday())
  tab.store(:local, "week", newer, is_heard: false)
  match step {
    :turn => tab.press("e")
    :slide => tab.press("left")
    :face_door => tab.click("Face the door")
    :hint => tab.click("Hint")
    :plan => ask_for_plan(tab)
    :undo => tab.click("Undo")
    :close_door => sleep_on_it(tab)
    :new_week => {
      tab.click("New week")
      tab.click(css("#family"))
    }
    :replay => tab.click("Replay this week")
  }

  expect tab.texts(css("h2")) == ["Wednesday"] and tab.is_disabled("Undo")
  expect tab.stored(:local, "week") == newer
  expect tab.has_text(css(".toast"), "another tab")
}

test "a save that's damaged, or that couldn't be written, isn't taken for another tab's" {
  tab = open_with([at(:milk, 300, 200)])
  if each(true, false) {
    tab.store(:local, "week", "mold")
  } else {
    tab.set_storage_full(true)
    tab.press_in(piece(:milk), "e")
    tab.set_storage_full(false)
  }

  before = place_of(tab, :milk)
  tab.press_in(piece(:milk), "e")
  after = place_of(tab, :milk)
  expect after != before and tab.count(css(".toast")) == 0
  tab.reload()
  expect place_of(tab, :milk) == after
}
