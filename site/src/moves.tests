// Hint and Undo. The cases of "Face the door" are in toolbar.tests.
import test_tabs { css }
import ./player {
  ask_for_plan, drop_at, forecast, notices, open_with, pick_up, piece, place_of, point, travel,
}
import ./samples { at, backward_milk, five_dinners }

with test_tabs

test "a hint makes one move, which can be undone" {
  set_time_limit(120s)
  tab = open_with([at(:milk, 100, 640)])
  tab.click("Hint")
  expect tab.texts(css("#chosen strong")) == ["Milk: in sight"] and tab.is_disabled("Hint")
  tab.click("Undo")
  expect place_of(tab, :milk) == "100 640 0"
}

test "a hint doesn't save a dinner by hiding food that's about to walk out" {
  set_time_limit(120s)
  tab = open_with([
    at(:bacon, 487, 149, heading: 21, age: 2),
    at(:dumplings, 135, 213, heading: 2, due: 0),
    at(:mustard, 331, 82, heading: 2),
    at(:cider, 147, 72, heading: 2, due: 0, age: 2),
  ])
  expect forecast(tab) == 5
  tab.click("Hint")
  expect forecast(tab) == 2
  expect tab.name_of(piece(:bacon)) == "Bacon, in sight"
}

test "a hint during a drag mends the shelf that's shown" {
  set_time_limit(120s)
  tab = open_with([at(:butter, 300, 100), at(:milk, 500, 200)])
  pick_up(tab, 500, 200)
  point(tab, 300, 200)
  tab.press_in("Hint", "enter")
  expect notices(tab).is_empty() and forecast(tab) == 0
  tab.press("ctrl+z")
  expect place_of(tab, :milk) == "300 200 0" and place_of(tab, :butter) == "300 100 0"
}

test "a hint owns up when nothing helps, and covers none of the day's buttons" {
  set_time_limit(120s)
  tab = open_with(five_dinners)
  (width, height) = each((1280, 800), (1366, 650), (360, 740))
  tab.resize(width, height)
  tab.click("Hint")
  expect notices(tab) == ["I'm stumped. Try \"Show me how\", which repacks the whole shelf."]
  expect tab.is_disabled("Undo")
  toast = tab.bounding_box(css(".toast"))
  expect not tab.bounding_boxes(css(".toolbar button, .note button")).any(it => it.overlaps(toast))
}

test "undo can't bring back a week that was given up" {
  tab = open_with([at(:milk, 300, 200)])
  tab.press_in(piece(:milk), "e")
  expect tab.is_enabled("Undo")
  tab.click("New week")
  tab.click(css("#solo"))
  expect tab.is_disabled("Undo")
}

test "Undo puts back held food that has been moved, and nothing else" {
  set_time_limit(120s)
  is_dragging = each(false, true)
  tab = open_with(backward_milk)
  pick_up(tab, 100, 270)
  drop_at(tab, 500, 270)
  if is_dragging {
    pick_up(tab, 300, 100)
    point(tab, 340, 100)
  } else {
    tab.press_in(piece(:milk), "enter")
    travel(tab, 40, "left", "right")
  }

  tab.press("ctrl+z")
  if is_dragging { drop_at(tab, 380, 100) }
  expect place_of(tab, :milk) == "300 100 180" and tab.count(css(".carried")) == 0
  expect place_of(tab, :soup) == "500 270 0"
  tab.press("ctrl+z")
  expect place_of(tab, :soup) == "100 270 0"
}

test "Undo puts back held food even if there's no earlier move" {
  tab = open_with(backward_milk)
  tab.press_in(piece(:milk), "enter")
  travel(tab, 40, "left", "right")
  tab.press("ctrl+z")
  expect place_of(tab, :milk) == "300 100 180" and tab.count(css(".carried")) == 0
}

// What's been done with the food in hand. It's `overhung` if it was carried past the shelf's edge,
// and so would land where it started. It's `snapped` if lifting it took it to its outline.
type Handling = lifted | slid | turned | overhung | snapped | dragged | turned_by_knob

test "one Undo takes back just the latest move, by key or button, whatever is in hand" {
  set_time_limit(10m)
  handling = Handling.all[each(0..Handling.all.size)]
  has_earlier_move = each(true, false)
  is_by_key = each(true, false)
  tab = open_with([at(:milk, 300, 306, heading: 12), at(:soup, 100, 270, due: 0)])
  if handling == :snapped { ask_for_plan(tab) }
  if has_earlier_move { tab.press_in(piece(:soup), "right") }
  tab.focus(piece(:milk))
  match handling {
    :dragged => pick_up(tab, 300, 306)
    :turned_by_knob => pick_up(tab, 300, 244)
    else => tab.press("enter")
  }

  match handling {
    :lifted | :snapped => {}
    :slid => tab.press("left")
    :turned => tab.press("e")
    :overhung => tab.press("down")
    :dragged | :turned_by_knob => point(tab, 400, 306)
  }

  is_dragging = handling is :dragged | :turned_by_knob
  expect (place_of(tab, :milk) == "300 306 180") == (handling is :lifted | :overhung)
  has_latest_move = has_earlier_move or handling != :lifted
  expect tab.is_enabled("Undo") == has_latest_move
  if is_by_key or not has_latest_move {
    tab.press("ctrl+z")
  } else if is_dragging {
    tab.press_in("Undo", "enter")
  } else {
    tab.click("Undo")
  }

  if is_dragging { drop_at(tab, 200, 200) }
  keeps_earlier_move = has_earlier_move and handling != :lifted
  expect place_of(tab, :milk) == "300 306 180"
  expect place_of(tab, :soup) == if keeps_earlier_move { "108 270 0" } else { "100 270 0" }
  expect tab.is_enabled("Undo") == keeps_earlier_move
  expect tab.count(css(".carried")) == if has_latest_move { 0 } else { 1 }
}
