import test_tabs { css, open_tab }
import ./player { ask_for_plan, drop_at, open_with, pick_up, piece, place_of, point, travel }
import ./samples { at, backward_milk }

with test_tabs

test "the sight lines follow a drag, and the drop is saved" {
  tab = open_with([at(:butter, 300, 100), at(:milk, 300, 200)])
  expect tab.name_of(piece(:butter)) == "Butter, hidden behind the milk"
  expect tab.count(css("[data-food=butter] .blocked")) == 5
  expect tab.count(css(".blocked[points='300.0,640.0 300.0,234.0']")) == 1
  expect tab.count(css(".spot.lit")) == 5 and tab.count(css("[data-food=milk] .spot.lit")) == 5
  pick_up(tab, 310, 210)
  point(tab, 510, 110)
  expect tab.name_of(piece(:butter)) == "Butter, in sight"
  expect tab.count(css("[data-food=butter] .reaches")) == 5
  tab.pointer_up()
  tab.reload()
  expect place_of(tab, :milk) == "500 100 0"
}

test "a drag is one step to undo, and a click is none" {
  tab = open_with([at(:jam, 100, 640)])
  tab.click(piece(:jam))
  expect tab.is_disabled("Undo")
  expect tab.texts(css("#chosen > *"))
    == ["Jam: still in the bag", "Keeps all week · 11 cm tall · fresh"]
  pick_up(tab, 100, 640)
  point(tab, 100, 300)
  drop_at(tab, -30, 100)
  expect place_of(tab, :jam) == "39 100 0"
  tab.click("Undo")
  expect place_of(tab, :jam) == "100 640 0" and tab.is_disabled("Undo")
}

test "the knob, the buttons and the wheel all turn the chosen item" {
  tab = open_with([at(:milk, 300, 200)])
  expect tab.is_disabled("Turn clockwise")
  tab.click(piece(:milk))
  pick_up(tab, 300, 262)
  drop_at(tab, 150, 200)
  expect place_of(tab, :milk) == "300 200 90"
  expect tab.name_of(piece(:milk)) == "Milk, turned away"
  tab.click("Turn counterclockwise")
  expect place_of(tab, :milk) == "300 200 75"
  tab.click("Turn clockwise")
  tab.scroll_by(piece(:milk), 0, 100)
  expect place_of(tab, :milk) == "300 200 105"
}

test "a second finger can't steal a drag, and an interrupted drag goes back" {
  tab = open_with([at(:jam, 100, 100), at(:milk, 500, 100)])
  tab.finger_down(css("#overhead"), 100, 100)
  tab.finger_move(css("#overhead"), 200, 200)
  tab.finger_down(css("#overhead"), 500, 100, finger: 2)
  tab.finger_move(css("#overhead"), 500, 250, finger: 2)
  tab.finger_up(finger: 2)
  expect place_of(tab, :jam) == "200 200 0" and place_of(tab, :milk) == "500 100 0"
  tab.cancel_touch()
  expect place_of(tab, :jam) == "100 100 0"
}

test "a move in another tab ends this tab's drag, and can't be undone from here" {
  tab = open_with([at(:jam, 100, 100), at(:milk, 500, 100)])
  other = open_tab("/")
  pick_up(tab, 100, 100)
  drop_at(tab, 100, 200)
  pick_up(tab, 100, 200)
  point(tab, 300, 200)
  pick_up(other, 500, 100)
  drop_at(other, 300, 200)
  tab.pointer_up()
  expect place_of(tab, :jam) == "100 200 0" and place_of(tab, :milk) == "300 200 0"
  expect tab.is_disabled("Undo")
}

test "the front view paints near things last, follows a drag, and chooses what's clicked" {
  tab = open_with([at(:cheese, 300, 250), at(:butter, 300, 100), at(:bacon, 80, 50, heading: 12)])
  expect tab.texts(css(".packet text")) == ["🧈 Butter", "🧀 Cheese"]
  pick_up(tab, 300, 250)
  point(tab, 300, 35)
  expect tab.texts(css(".packet text")) == ["🧀 Cheese", "🧈 Butter"]
  tab.pointer_up()
  tab.click(css(".packet[data-food=bacon]"))
  expect tab.texts(css("#chosen strong")) == ["Bacon: turned away"]
}

test "a hint makes one move, which can be undone" {
  set_time_limit(120s)
  tab = open_with([at(:milk, 100, 640)])
  tab.click("Hint")
  expect tab.texts(css("#chosen strong")) == ["Milk: in sight"] and tab.is_disabled("Hint")
  tab.click("Undo")
  expect place_of(tab, :milk) == "100 640 0"
}

test "a hint doesn't save a dinner by hiding food that's about to walk out" {
  set_time_limit(120s)
  tab = open_with([
    at(:bacon, 487, 149, heading: 21, age: 2),
    at(:dumplings, 135, 213, heading: 2, due: 0),
    at(:mustard, 331, 82, heading: 2),
    at(:cider, 147, 72, heading: 2, due: 0, age: 2),
  ])
  expect tab.texts(css("#forecast")) == ["Closing now costs 5 points."]
  tab.click("Hint")
  expect tab.texts(css("#forecast")) == ["Closing now costs 2 points."]
  expect tab.name_of(piece(:bacon)) == "Bacon, in sight"
}

test "a hint during a drag mends the shelf that's shown" {
  set_time_limit(120s)
  tab = open_with([at(:butter, 300, 100), at(:milk, 500, 200)])
  pick_up(tab, 500, 200)
  point(tab, 300, 200)
  tab.press_in("Hint", "enter")
  expect tab.count(css(".toast")) == 0 and tab.texts(css("#forecast")) == ["All set for the night."]
  tab.press("ctrl+z")
  expect place_of(tab, :milk) == "300 200 0" and place_of(tab, :butter) == "300 100 0"
}

test "a hint owns up when nothing helps, and covers none of the day's buttons" {
  set_time_limit(120s)
  tab = open_with([
    at(:lasagna, 74, 290, due: 0),
    at(:curry, 224, 290, due: 0),
    at(:tacos, 374, 290, due: 0),
    at(:chicken, 524, 290, due: 0),
    at(:cake, 300, 60, due: 0),
  ])
  (width, height) = each((1280, 800), (1366, 650), (360, 740))
  tab.resize(width, height)
  tab.click("Hint")
  expect tab.has_text(css(".toast"), "I'm stumped") and tab.is_disabled("Undo")
  expect tab.has_text(css(".toast"), "Show me how")
  toast = tab.bounding_box(css(".toast"))
  expect not tab.bounding_boxes(css(".toolbar button, .note button")).any(it => it.overlaps(toast))
}

test "a box in a tight spot turns on to the next angle that fits" {
  tab = open_with([at(:lasagna, 66, 633, heading: 7), at(:cake, 196, 633, heading: 6)])
  tab.focus(piece(:lasagna))
  tab.click("Turn clockwise")
  expect place_of(tab, :lasagna) == "66 633 255"
}

test "shopping isn't in the front view, and can be chosen from the note" {
  tab = open_with([at(:milk, 300, 200), at(:jam, 100, 640, due: 3)])
  expect tab.count(css(".packet")) == 1
  tab.click(css("#overlooked button"))
  expect tab.texts(css("#chosen > *"))
    == ["Jam: still in the bag", "Due Thursday · 11 cm tall · fresh"]
}

test "undo can't bring back a week that was given up" {
  tab = open_with([at(:milk, 300, 200)])
  tab.press_in(piece(:milk), "e")
  expect tab.is_enabled("Undo")
  tab.click("New week")
  tab.click(css("#solo"))
  expect tab.is_disabled("Undo")
}

test "the note and its forecast follow a drag before it's let go" {
  tab = open_with([at(:butter, 300, 100), at(:milk, 300, 200, age: 1)])
  expect tab.texts(css("#seen, #forecast"))
    == ["1 of 2 labels in sight", "Closing now costs 2 points."]
  pick_up(tab, 300, 200)
  point(tab, 500, 100)
  expect tab.texts(css("#seen, #forecast")) == ["2 of 2 labels in sight", "All set for the night."]
}

test "food that's let go over a full bag stays at the last place that had room" {
  tab = open_with([
    at(:pie, 63, 633, heading: 6),
    at(:cake, 187, 633, heading: 6),
    at(:soup, 300, 100),
  ])
  pick_up(tab, 300, 100)
  point(tab, 120, 200)
  drop_at(tab, 120, 633)
  expect place_of(tab, :soup) == "120 200 0"
}

test "Undo puts back held food that has been moved, and nothing else" {
  set_time_limit(120s)
  is_dragging = each(false, true)
  tab = open_with(backward_milk)
  pick_up(tab, 100, 270)
  drop_at(tab, 500, 270)
  if is_dragging {
    pick_up(tab, 300, 100)
    point(tab, 340, 100)
  } else {
    tab.press_in(piece(:milk), "enter")
    travel(tab, 40, "left", "right")
  }

  tab.press("ctrl+z")
  if is_dragging { drop_at(tab, 380, 100) }
  expect place_of(tab, :milk) == "300 100 180" and tab.count(css(".carried")) == 0
  expect place_of(tab, :soup) == "500 270 0"
  tab.press("ctrl+z")
  expect place_of(tab, :soup) == "100 270 0"
}

test "Undo puts back held food even if there's no earlier move" {
  tab = open_with(backward_milk)
  tab.press_in(piece(:milk), "enter")
  travel(tab, 40, "left", "right")
  tab.press("ctrl+z")
  expect place_of(tab, :milk) == "300 100 180" and tab.count(css(".carried")) == 0
}

// What's been done with the food in hand. It's `overhung` if it was carried past the shelf's edge,
// and so would land where it started. It's `snapped` if lifting it took it to its outline.
type Handling = lifted | slid | turned | overhung | snapped | dragged | turned_by_knob

test "one Undo takes back just the latest move, by key or button, whatever is in hand" {
  set_time_limit(10m)
  handling = Handling.all[each(0..Handling.all.size)]
  has_earlier_move = each(true, false)
  is_by_key = each(true, false)
  tab = open_with([at(:milk, 300, 306, heading: 12), at(:soup, 100, 270, due: 0)])
  if handling == :snapped { ask_for_plan(tab) }
  if has_earlier_move { tab.press_in(piece(:soup), "right") }
  tab.focus(piece(:milk))
  match handling {
    :dragged => pick_up(tab, 300, 306)
    :turned_by_knob => pick_up(tab, 300, 244)
    else => tab.press("enter")
  }

  match handling {
    :lifted | :snapped => {}
    :slid => tab.press("left")
    :turned => tab.press("e")
    :overhung => tab.press("down")
    :dragged | :turned_by_knob => point(tab, 400, 306)
  }

  is_dragging = handling is :dragged | :turned_by_knob
  expect (place_of(tab, :milk) == "300 306 180") == (handling is :lifted | :overhung)
  has_latest_move = has_earlier_move or handling != :lifted
  expect tab.is_enabled("Undo") == has_latest_move
  if is_by_key or not has_latest_move {
    tab.press("ctrl+z")
  } else if is_dragging {
    tab.press_in("Undo", "enter")
  } else {
    tab.click("Undo")
  }

  if is_dragging { drop_at(tab, 200, 200) }
  keeps_earlier_move = has_earlier_move and handling != :lifted
  expect place_of(tab, :milk) == "300 306 180"
  expect place_of(tab, :soup) == if keeps_earlier_move { "108 270 0" } else { "100 270 0" }
  expect tab.is_enabled("Undo") == keeps_earlier_move
  expect tab.count(css(".carried")) == if has_latest_move { 0 } else { 1 }
}
