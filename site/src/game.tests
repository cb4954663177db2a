import json
import test_tabs { BrowserTab, css, wait }
import ./player {
  ask_for_plan, miss_save, notices, open_with, pick_up, piece, place_of, point, saved_game,
  saved_week, sleep_on_it,
}
import ./samples { at, backward_milk }

with test_tabs

fn played_to_wednesday() -> Week {
  var played = Week(:solo, 1)
  played.close_door()
  played.close_door()
  played
}

test "a move in a tab that slept through two days doesn't erase them" {
  tab = open_with([at(:milk, 300, 200)])
  miss_save(tab, json.encode(played_to_wednesday()))
  tab.press_in(piece(:milk), "e")
  tab.reload()
  expect tab.texts(css(".note h2")) == ["Wednesday"]
}

type Step = turn | slide | face_door | hint | plan | undo | close_door | new_week | replay

test "whatever is done in a tab that slept, it catches up and leaves the newer game alone" {
  set_time_limit(120s)
  step = Step.all[each(0..Step.all.size)]
  tab = open_with([at(:milk, 300, 200, heading: 12)], day: if step == :replay { 7 } else { 0 })
  tab.press_in(piece(:milk), "e")
  newer = json.encode(played_to_wednesday())
  miss_save(tab, newer)
  match step {
    :turn => tab.press("e")
    :slide => tab.press("left")
    :face_door => tab.click("Face the door")
    :hint => tab.click("Hint")
    :plan => ask_for_plan(tab)
    :undo => tab.click("Undo")
    :close_door => sleep_on_it(tab)
    :new_week => {
      tab.click("New week")
      tab.click(css("#family"))
    }
    :replay => tab.click("Replay this week")
  }

  expect tab.texts(css("h2")) == ["Wednesday"] and tab.is_disabled("Undo")
  expect tab.stored(:local, "week") == newer
  expect tab.has_text(css(".toast"), "another tab")
}

// Closing the door on it costs 19.
fn risky_wednesday() -> Text {
  saved_game(
    [at(:butter, 300, 60, age: 2), at(:milk, 300, 280), at(:soup, 100, 270, heading: 12, due: 2)],
    day: 2,
  )
}

test "with food in hand, a tab that slept only catches up, and the next press acts" {
  set_time_limit(5m)
  button = each("Close the door", "Hint", "Face the door", "Show me how")
  is_dragging = each(false, true)
  tab = open_with(backward_milk)
  tab.set_frame_rate(4)
  if is_dragging {
    pick_up(tab, 300, 100)
    point(tab, 340, 100)
  } else {
    tab.press_in(piece(:milk), "enter")
  }

  miss_save(tab, risky_wednesday())
  if is_dragging {
    tab.press_in(button, "enter")
    tab.pointer_up()
  } else {
    tab.click(button)
  }

  expect notices(tab) == ["The game has moved on in another tab, so here it is as it stands."]
  expect_only_to_catch_up(tab)

  if is_dragging { tab.press("enter") } else { tab.click(button) }
  wait(2s)
  expect match button {
    "Close the door" => tab.texts(css("#score")) == ["Score 81"]
    "Hint" => place_of(tab, :soup).starts_with("60 280 ")
    "Face the door" => place_of(tab, :soup) == "100 270 0"
    else => tab.is_visible("Count this week as helped?")
  }
}

const buttons = [
  "Turn counterclockwise",
  "Turn clockwise",
  "Face the door",
  "Undo",
  "Hint",
  "Show me how",
  "Do it for me",
  "Hide the plan",
  "Close the door",
]

// The milk is chosen, and the button has something to do.
fn open_for(button: Str) -> BrowserTab {
  tab = open_with(backward_milk, helped: [0])
  tab.set_frame_rate(4)
  tab.press_in(piece(:milk), "e")
  if button is "Do it for me" | "Hide the plan" { ask_for_plan(tab) }
  tab
}

test "the day's buttons are all listed here" {
  expect open_for("Do it for me")
      .count(css(".tools button, .plan button, .note button:not(.plain)"))
    == buttons.size
}

fn expect_only_to_catch_up(tab: BrowserTab) {
  wait(2s)
  expect saved_week(tab) == json.decode<Week>(risky_wednesday())
  expect tab.texts(css("#score, h2, #forecast"))
    == ["Score 100", "Wednesday", "Closing now costs 19 points."]
  expect tab.count(css("dialog, .outline, .helped")) == 0
}

type Press = click | tap | enter | space

test "no button changes a game that the tab slept through, however the food is held" {
  set_time_limit(10m)
  button = buttons[each(0..buttons.size)]
  press = Press.all[each(0..Press.all.size)]
  tab = open_for(button)
  if press is :click | :tap {
    tab.press_in(piece(:milk), "enter")
    for _ in 0..5 { tab.press("right") }
  } else {
    pick_up(tab, 300, 100)
    point(tab, 340, 100)
  }

  miss_save(tab, risky_wednesday())
  match press {
    :click => tab.click(button)
    :tap => tab.tap(button)
    :enter | :space => {
      tab.press_in(button, press.name)
      tab.pointer_up()
    }
  }

  expect_only_to_catch_up(tab)
}

test "no button changes a game that arrives while it's being pressed" {
  set_time_limit(10m)
  button = (buttons.list() + ["Replay this week", css("#family")])[each(0..buttons.size + 2)]
  is_by_key = each(false, true)
  tab = if buttons.has(button) { open_for(button) } else { open_with(backward_milk, day: 7) }
  if button == css("#family") { tab.click("New week") }
  if is_by_key {
    tab.focus(button)
    tab.key_down("space")
  } else {
    tab.hover(button)
    tab.pointer_down()
  }

  // A finished week keeps its buttons only if the game that arrives is finished too.
  newer = if buttons.has(button) { risky_wednesday() } else { saved_game([], day: 7) }
  tab.store(:local, "week", newer)
  if is_by_key {
    tab.key_repeat("space")
    tab.key_up("space")
  } else {
    tab.pointer_up()
  }

  wait(2s)
  expect tab.stored(:local, "week") == newer and not tab.is_visible("Show me a plan")
}

test "in a tab that slept, Undo puts carried food back and catches up, but Escape only puts it back" {
  key = each("ctrl+z", "escape")
  tab = open_with(backward_milk)
  tab.press_in(piece(:milk), "enter")
  for _ in 0..5 { tab.press("right") }
  miss_save(tab, risky_wednesday())
  tab.press(key)
  expect tab.count(css(".carried")) == 0 and tab.is_disabled("Undo")
  if key == "escape" {
    expect place_of(tab, :milk) == "300 100 180" and tab.texts(css("h2")) == ["Monday"]
    expect notices(tab).is_empty() and tab.stored(:local, "week") == risky_wednesday()
  } else {
    expect tab.has_text(css(".toast"), "The game has moved on")
    expect_only_to_catch_up(tab)
  }
}

test "a key that's held down in a tab that slept doesn't go on to change the newer game" {
  set_time_limit(5m)
  (target, key) = each(
    (piece(:milk), "right"),
    (piece(:milk), "e"),
    (Text("Turn clockwise"), "enter"),
    (Text("Hint"), "enter"),
  )
  tab = open_for(target)
  tab.focus(target)
  miss_save(tab, risky_wednesday())
  tab.key_down(key)
  tab.key_repeat(key)
  tab.key_up(key)
  expect_only_to_catch_up(tab)
  tab.press(key)
  expect tab.is_enabled("Undo")
}

test "a save that's damaged, or that couldn't be written, isn't taken for another tab's" {
  tab = open_with([at(:milk, 300, 200)])
  if each(true, false) {
    tab.store(:local, "week", "mold")
  } else {
    tab.set_storage_full(true)
    tab.press_in(piece(:milk), "e")
    tab.set_storage_full(false)
  }

  before = place_of(tab, :milk)
  tab.press_in(piece(:milk), "e")
  after = place_of(tab, :milk)
  expect after != before and notices(tab).is_empty()
  tab.reload()
  expect place_of(tab, :milk) == after
}
