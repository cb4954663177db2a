import test_tabs { BrowserTab, css, wait }
import ./player {
  ask_for_plan, drop_at, forecast, notices, open_with, pick_up, piece, place_of, point, travel,
}
import ./samples { at, backward_milk }

with test_tabs

// Once the cake faces the door, it hides the pesto.
const cake_and_pesto = [at(:cake, 300, 240, heading: 6), at(:pesto, 414, 60, heading: 1)]

test "a hidden label is turned to the door for free, with nothing chosen" {
  tab = open_with(backward_milk)
  expect forecast(tab) == 2
  if each(true, false) { tab.click("Face the door") } else { tab.press("f") }
  expect notices(tab) == ["Turned 1 item."] and tab.is_visible("All set for the night.")
  tab.reload()
  expect place_of(tab, :milk) == "300 100 0" and place_of(tab, :soup) == "100 270 0"
  expect tab.count(css(".helped")) == 0 and tab.texts(css("#score")) == ["Score 100"]
}

test "one Undo takes back all the turns of a press" {
  tab = open_with([
    at(:jam, 100, 100, heading: 6),
    at(:milk, 300, 100, heading: 6),
    at(:butter, 500, 100, heading: 18),
  ])
  expect forecast(tab) == 6
  tab.press_in(piece(:jam), "f")
  expect notices(tab) == ["Turned 3 items."] and tab.is_visible("3 of 3 labels in sight")
  tab.click("Undo")
  expect place_of(tab, :jam) == "100 100 90" and place_of(tab, :milk) == "300 100 90"
  expect place_of(tab, :butter) == "500 100 270" and forecast(tab) == 6 and tab.is_disabled("Undo")
}

test "sideways food whose label is in sight keeps its angle" {
  tab = open_with([at(:pie, 90, 200, heading: 18), at(:pickles, 450, 100, heading: 12)])
  expect tab.name_of(piece(:pie)) == "Pie, in sight"
  tab.click("Face the door")
  expect notices(tab) == ["Turned 1 item."]
  expect place_of(tab, :pickles) == "450 100 0" and place_of(tab, :pie) == "90 200 270"
}

test "food that faces the door already, or is in a bag, isn't turned or counted" {
  tab = open_with([at(:butter, 300, 60), at(:milk, 300, 280), at(:pickles, 100, 640, heading: 6)])
  tab.click("Face the door")
  expect notices(tab) == ["Nothing turned."] and place_of(tab, :pickles) == "100 640 90"
  expect forecast(tab) == 12 and tab.is_disabled("Undo")
}

test "food is turned even if that doesn't help, and keeps its fur" {
  tab = open_with([at(:butter, 300, 60, heading: 12, age: 2), at(:milk, 300, 280)])
  expect forecast(tab) == 12
  tab.click("Face the door")
  expect notices(tab) == ["Turned 1 item."] and place_of(tab, :butter) == "300 60 0"
  tab.focus(piece(:butter))
  expect tab.texts(css("#chosen strong")) == ["Butter: hidden behind the milk"]
  expect tab.has_text(css("#chosen"), "2 nights of fur") and forecast(tab) == 12
}

test "a label that a press hides is turned only by the next" {
  tab = open_with(cake_and_pesto)
  expect tab.name_of(piece(:pesto)) == "Pesto, in sight" and forecast(tab) == 2
  tab.click("Face the door")
  expect notices(tab) == ["Turned 1 item."] and place_of(tab, :cake) == "300 240 0"
  expect tab.name_of(piece(:pesto)) == "Pesto, hidden behind the cake"
  expect place_of(tab, :pesto) == "414 60 15" and forecast(tab) == 2
  wait(6s)
  tab.click("Face the door")
  expect notices(tab) == ["Turned 1 item."] and place_of(tab, :pesto) == "414 60 0"
}

test "holding F down is one press" {
  tab = open_with(cake_and_pesto)
  tab.key_down("f")
  tab.key_repeat("f")
  tab.key_up("f")
  expect notices(tab) == ["Turned 1 item."] and place_of(tab, :pesto) == "414 60 15"
}

test "a plan stays through a press, and so does the day's mark" {
  tab = open_with(backward_milk)
  ask_for_plan(tab)
  tab.click("Face the door")
  expect tab.texts(css("#plan strong")) == ["0 items left to move."]
  expect tab.count(css(".outline")) == 0 and tab.name_of(css(".helped")) == "Helped on Monday"
  tab.click("Undo")
  expect tab.texts(css(".outline")) == ["Milk"]
}

test "food that's turned beside its outline doesn't snap to it" {
  tab = open_with(backward_milk)
  ask_for_plan(tab)
  tab.press_in(piece(:milk), "right")
  tab.press("f")
  expect place_of(tab, :milk) == "308 100 0" and tab.texts(css(".outline")) == ["Milk"]
}

test "carried food is set down first, as a step of its own" {
  tab = open_with(backward_milk)
  tab.press_in(piece(:milk), "enter")
  travel(tab, 40, "left", "right")
  expect tab.count(css(".carried")) == 1
  tab.press("f")
  expect place_of(tab, :milk) == "340 100 0" and tab.count(css(".carried")) == 0
  tab.click("Undo")
  expect place_of(tab, :milk) == "340 100 180"
  tab.click("Undo")
  expect place_of(tab, :milk) == "300 100 180" and tab.is_disabled("Undo")
}

test "food that's being dragged from a bag is judged where it's set down, and the drag ends" {
  tab = open_with([at(:jam, 100, 640, heading: 6)])
  pick_up(tab, 100, 640)
  point(tab, 200, 200)
  tab.press("f")
  drop_at(tab, 400, 200)
  expect notices(tab) == ["Turned 1 item."] and place_of(tab, :jam) == "200 200 0"
}

test "a box with no room to turn stays as it stands, and isn't counted" {
  tab = open_with([at(:cake, 54, 100, heading: 6), at(:jam, 400, 100, heading: 12)])
  tab.click("Face the door")
  expect notices(tab) == ["Turned 1 item."] and place_of(tab, :cake) == "54 100 90"
  wait(6s)
  tab.click("Face the door")
  expect notices(tab) == ["Nothing turned."]
  tab.click("Undo")
  expect place_of(tab, :jam) == "400 100 180" and tab.is_disabled("Undo")
}

test "nothing is turned while the door is closing, behind the report, or once the week is over" {
  tab = open_with(backward_milk, day: each(0, 6))
  tab.click("Close the door")
  tab.click("Face the door")
  tab.press("f")
  expect notices(tab).is_empty()
  wait(2s)
  tab.press("f")
  if tab.is_visible("See how the week went") {
    tab.click("See how the week went")
    tab.press("f")
    expect not tab.is_visible("Face the door")
  } else {
    tab.click("Open the door on Tuesday")
  }

  expect notices(tab).is_empty() and place_of(tab, :milk) == "300 100 180"
}

test "the rules explain the button and its key, which does nothing behind them" {
  tab = open_with(backward_milk)
  tab.click("How to play")
  expect tab.has_text(css("dialog"), "\"Face the door\", or F, is free")
  tab.press("f")
  expect place_of(tab, :milk) == "300 100 180"
}

test "the button fits beside the turn buttons on a small phone, and takes a tap" {
  tab = open_with(backward_milk)
  tab.resize(320, 740)
  (turn, face) = (tab.bounding_box("Turn clockwise"), tab.bounding_box("Face the door"))
  expect face.y == turn.y and 0.0 < face.x - (turn.x + turn.width) < 10.0
  expect not tab.overflows_horizontally(css(".toolbar"))
  tab.tap("Face the door")
  expect notices(tab) == ["Turned 1 item."] and place_of(tab, :milk) == "300 100 0"
}
