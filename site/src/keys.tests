import test_tabs { css }
import ./player { forecast, open_with, pick_up, piece, place_of, point, travel }
import ./samples { at, jumble }

with test_tabs

test "the shopping can be shelved and turned by keyboard" {
  tab = open_with([at(:jam, 100, 579)])
  tab.focus(piece(:jam))
  for (key, place) in [
    ("up", "100 301 0"),
    ("up", "100 293 0"),
    ("right", "108 293 0"),
    ("down", "108 301 0"),
    ("left", "100 301 0"),
    ("q", "100 301 345"),
    ("ctrl+z", "100 301 0"),
    ("e", "100 301 15"),
  ] {
    tab.press(key)
    expect place_of(tab, :jam) == place
  }
}

test "a held item can be turned, and Escape puts it back" {
  tab = open_with([at(:milk, 100, 100)])
  pick_up(tab, 100, 100)
  tab.press("e")
  point(tab, 300, 200)
  expect place_of(tab, :milk) == "300 200 15"
  tab.press("escape")
  point(tab, 400, 200)
  tab.pointer_up()
  expect place_of(tab, :milk) == "100 100 0" and tab.is_disabled("Undo")
}

test "the keys do nothing behind the rules" {
  tab = open_with([at(:milk, 100, 100)])
  tab.focus(piece(:milk))
  tab.click("How to play")
  expect tab.has_text(css("dialog"), "A coat of fur costs 2, a missed dinner 5")
  expect tab.has_text(css("dialog"), "Hint is free") and tab.has_text(css("dialog"), "Show me how")
  tab.press("e")
  tab.click("Back to the fridge")
  expect place_of(tab, :milk) == "100 100 0"
}

test "the keys reach a gap that's not in line with either bag" {
  tab = open_with([
    at(:cake, 125, 60),
    at(:pie, 125, 240),
    at(:curry, 475, 60),
    at(:tacos, 475, 240),
    at(:soup, 188, 600),
  ])
  tab.press_in(piece(:soup), "enter")
  for _ in 0..14 { tab.press("right") }
  for _ in 0..40 { tab.press("up") }
  tab.press("enter")
  tab.reload()
  expect place_of(tab, :soup) == "300 280 0"
}

test "the keys can move food by a millimeter, as a drag can" {
  tab = open_with([at(:butter, 300, 100), at(:milk, 344, 200)])
  tab.press_in(piece(:milk), "shift+right")
  expect place_of(tab, :milk) == "345 200 0" and tab.name_of(piece(:butter)) == "Butter, in sight"
}

test "even with Shift, an arrow hops food from the shelf's edge into a bag" {
  tab = open_with([at(:soup, 100, 280, due: 0)])
  tab.press_in(piece(:soup), "shift+down")
  expect place_of(tab, :soup) == "100 600 0"
  expect forecast(tab) == 15
  tab.click("Undo")
  expect place_of(tab, :soup) == "100 280 0"
  expect forecast(tab) == 0
}

test "the keys can take the shopping to any place and angle that has room" {
  set_time_limit(5m)
  var others = jumble(u32(each(0..6)), 20).items.values()
  goal = others.pop() else panic("the shelf is empty")
  tab = open_with(others + [at(goal.food, 125, 633)])
  tab.press_in(piece(goal.food), "space")
  travel(tab, 170 - 633, "up", "down")
  for _ in 0..goal.heading { tab.press("e") }
  travel(tab, goal.center.x - 125, "left", "right")
  travel(tab, goal.center.y - 170, "up", "down")
  tab.press("space")
  tab.reload()
  for item in others + [goal] {
    expect place_of(tab, item.food) == "{item.center.x} {item.center.y} {15 * item.heading}"
  }
}

test "food that the keys are carrying is set down by whatever comes next, except Escape" {
  tab = open_with([at(:milk, 100, 100), at(:jam, 500, 100)])
  saved = tab.stored(:local, "week")
  tab.focus(piece(:milk))
  tab.key_down("enter")
  tab.key_repeat("enter")
  tab.key_up("enter")
  for _ in 0..10 { tab.press("left") }
  tab.press("right")
  expect tab.count(css(".carried")) == 1 and tab.stored(:local, "week") == saved
  ending = each("tab", "same food", "other food", "door", "escape")
  match ending {
    "same food" => tab.click(piece(:milk))
    "other food" => tab.click(piece(:jam))
    "door" => tab.click("Close the door")
    else => tab.press(ending)
  }

  expect tab.count(css(".carried")) == 0
  tab.reload()
  expect place_of(tab, :milk) == if ending == "escape" { "100 100 0" } else { "52 100 0" }
}
