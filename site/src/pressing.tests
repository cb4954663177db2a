// No press changes a game that the tab wasn't showing when the press began. Each test takes one
// way in which that could happen, and its comment says what it adds to those above it.
import json
import test_tabs { BrowserTab, css, wait }
import ./player {
  ask_for_plan, forecast, miss_save, notices, open_with, pick_up, piece, place_of, point,
  saved_game, saved_week, sleep_on_it,
}
import ./samples { at, backward_milk }
import ./week { Week }

with test_tabs

const moved_on = "The game has moved on in another tab, so here it is as it stands."

// A save as the game itself writes it, so catching up mustn't change even its text. Its food isn't
// what the sleeping tab shows.
fn dealt_wednesday() -> Text {
  var played = Week(:solo, 1)
  played.close_door()
  played.close_door()
  json.encode(played)
}

type Step =
  | first_turn
  | turn
  | slide
  | face_door
  | hint
  | plan
  | undo
  | close_door
  | new_week
  | replay

// This tries each kind of change that can be saved.
test "with nothing in hand, whatever is done in a tab that slept only catches up" {
  set_time_limit(120s)
  step = Step.all[each(0..Step.all.size)]
  milk = at(:milk, 300, 200, heading: if step == :first_turn { 0 } else { 12 })
  tab = open_with([milk], day: if step == :replay { 7 } else { 0 })
  if step != :first_turn { tab.press_in(piece(:milk), "e") }
  miss_save(tab, dealt_wednesday())
  match step {
    :first_turn => tab.press_in(piece(:milk), "e")
    :turn => tab.press("e")
    :slide => tab.press("left")
    :face_door => tab.click("Face the door")
    :hint => tab.click("Hint")
    :plan => ask_for_plan(tab)
    :undo => tab.click("Undo")
    :close_door => sleep_on_it(tab)
    :new_week => {
      tab.click("New week")
      tab.click(css("#family"))
    }
    :replay => tab.click("Replay this week")
  }

  expect tab.texts(css("h2")) == ["Wednesday"] and tab.is_disabled("Undo")
  expect tab.stored(:local, "week") == dealt_wednesday() and notices(tab) == [moved_on]
  tab.reload()
  expect tab.texts(css(".note h2")) == ["Wednesday"]
}

// Setting held food down is what catches up, and the rest of the press could then go on. Here the
// press is a key, and the newer game is the tab's own, a night later.
test "with food in hand or without, F only catches up" {
  tab = open_with(backward_milk)
  if each(true, false) { tab.press_in(piece(:milk), "enter") }
  var tuesday = saved_week(tab)
  tuesday.close_door()
  miss_save(tab, json.encode(tuesday))
  tab.press("f")
  expect tab.stored(:local, "week") == json.encode(tuesday) and notices(tab) == [moved_on]
  expect tab.is_disabled("Undo")
}

// The tests below need a game that any press would change if it did go on. So this one has the
// sleeping tab's milk, and food for each button to mend. Closing the door on it costs 19.
fn risky_wednesday() -> Text {
  saved_game(
    [at(:butter, 300, 60, age: 2), at(:milk, 300, 280), at(:soup, 100, 270, heading: 12, due: 2)],
    day: 2,
  )
}

fn expect_only_to_catch_up(tab: BrowserTab) {
  wait(2s)
  expect saved_week(tab) == json.decode<Week>(risky_wednesday())
  expect tab.texts(css("#score, h2")) == ["Score 100", "Wednesday"] and forecast(tab) == 19
  expect tab.count(css("dialog, .outline, .helped")) == 0
}

// These two take the milk of `backward_milk` 40 mm to the right, and keep hold of it.
fn drag_milk(tab: BrowserTab) {
  pick_up(tab, 300, 100)
  point(tab, 340, 100)
}

fn carry_milk(tab: BrowserTab) {
  tab.press_in(piece(:milk), "enter")
  for _ in 0..5 { tab.press("right") }
}

// A button that never worked again would pass the other tests. This also has food that's only been
// lifted, and a week that isn't helped, where "Show me how" would ask its question.
test "with food in hand, a tab that slept only catches up, and the next press acts" {
  set_time_limit(5m)
  button = each("Close the door", "Hint", "Face the door", "Show me how")
  is_dragging = each(false, true)
  tab = open_with(backward_milk)
  tab.set_frame_rate(4)
  if is_dragging { drag_milk(tab) } else { tab.press_in(piece(:milk), "enter") }
  miss_save(tab, risky_wednesday())
  if is_dragging {
    tab.press_in(button, "enter")
    tab.pointer_up()
  } else {
    tab.click(button)
  }

  expect notices(tab) == [moved_on]
  expect_only_to_catch_up(tab)

  if is_dragging { tab.press("enter") } else { tab.click(button) }
  wait(2s)
  expect match button {
    "Close the door" => tab.texts(css("#score")) == ["Score 81"]
    "Hint" => place_of(tab, :soup).starts_with("60 280 ")
    "Face the door" => place_of(tab, :soup) == "100 270 0"
    else => tab.is_visible("Count this week as helped?")
  }
}

// These two keys end a hold without setting the food down, so they have no change to save.
test "in a tab that slept, Undo puts carried food back and catches up, but Escape only puts it back" {
  key = each("ctrl+z", "escape")
  tab = open_with(backward_milk)
  carry_milk(tab)
  miss_save(tab, risky_wednesday())
  tab.press(key)
  expect tab.count(css(".carried")) == 0 and tab.is_disabled("Undo")
  if key == "escape" {
    expect place_of(tab, :milk) == "300 100 180" and tab.texts(css("h2")) == ["Monday"]
    expect tab.stored(:local, "week") == risky_wednesday() and notices(tab).is_empty()
  } else {
    expect notices(tab) == [moved_on]
    expect_only_to_catch_up(tab)
  }
}

const buttons = [
  "Turn counterclockwise",
  "Turn clockwise",
  "Face the door",
  "Undo",
  "Hint",
  "Show me how",
  "Do it for me",
  "Hide the plan",
  "Close the door",
]

// The milk is chosen, and the button has something to do.
fn open_for(button: Str) -> BrowserTab {
  tab = open_with(backward_milk, helped: [0])
  tab.set_frame_rate(4)
  tab.press_in(piece(:milk), "e")
  if button is "Do it for me" | "Hide the plan" { ask_for_plan(tab) }
  tab
}

test "the day's buttons are all listed here" {
  expect open_for("Do it for me")
      .count(css(".tools button, .plan button, .note button:not(.plain)"))
    == buttons.size
}

type Way = click | tap | enter | space

// This has every button, pressed in every way. A click or a tap catches up before it ends, by
// taking the focus from carried food. The day is helped, so no question holds "Show me how" back.
test "no button changes a game that the tab slept through, however the food is held" {
  set_time_limit(10m)
  button = buttons[each(0..buttons.size)]
  way = Way.all[each(0..Way.all.size)]
  tab = open_for(button)
  if way is :click | :tap { carry_milk(tab) } else { drag_milk(tab) }
  miss_save(tab, risky_wednesday())
  match way {
    :click => tab.click(button)
    :tap => tab.tap(button)
    :enter | :space => {
      tab.press_in(button, way.name)
      tab.pointer_up()
    }
  }

  expect_only_to_catch_up(tab)
}

// This tab is awake, and hears the other's save between the button's press and its release.
test "no button changes a game that arrives while it's being pressed" {
  set_time_limit(10m)
  button = (buttons.list() + ["Replay this week", css("#family")])[each(0..buttons.size + 2)]
  is_by_key = each(false, true)
  tab = if buttons.has(button) { open_for(button) } else { open_with(backward_milk, day: 7) }
  if button == css("#family") { tab.click("New week") }
  if is_by_key {
    tab.focus(button)
    tab.key_down("space")
  } else {
    tab.hover(button)
    tab.pointer_down()
  }

  // A finished week keeps its buttons only if the game that arrives is finished too.
  newer = if buttons.has(button) { risky_wednesday() } else { saved_game([], day: 7) }
  tab.store(:local, "week", newer)
  if is_by_key {
    tab.key_repeat("space")
    tab.key_up("space")
  } else {
    tab.pointer_up()
  }

  wait(2s)
  expect tab.stored(:local, "week") == newer and not tab.is_visible("Show me a plan")
}

// The first keydown catches up, and the repeats come after that.
test "a key that's held down in a tab that slept doesn't go on to change the newer game" {
  set_time_limit(5m)
  (target, key) = each(
    (piece(:milk), "right"),
    (piece(:milk), "e"),
    (Text("Turn clockwise"), "enter"),
    (Text("Hint"), "enter"),
  )
  tab = open_for(target)
  tab.focus(target)
  miss_save(tab, risky_wednesday())
  tab.key_down(key)
  tab.key_repeat(key)
  tab.key_up(key)
  expect_only_to_catch_up(tab)
  tab.press(key)
  expect tab.is_enabled("Undo")
}
