import json
import test_tabs { BrowserTab, css, open_tab, wait }
import ./food { Food }
import ./planner { played_by_plans }
import ./player {
  ask_for_plan, forecast, miss_save, notices, open_with, pick_up, piece, place_of, point,
  saved_week, sleep_on_it,
}
import ./samples { at, backward_milk, five_dinners, six_dinners }

with test_tabs

fn strip(tab: BrowserTab) -> Text { tab.texts(css("#plan")).join("") }
fn helped_days(tab: BrowserTab) -> Int { tab.count(css(".helped")) }

test "a plan moves nothing until it's carried out, and one Undo takes that back" {
  tab = open_with(backward_milk)
  expect forecast(tab) == 2
  ask_for_plan(tab)
  expect strip(tab) == "1 item left to move. Tonight will then cost 0 points."
  expect place_of(tab, :milk) == "300 100 180" and tab.is_disabled("Undo")
  tab.click("Do it for me")
  expect forecast(tab) == 0 and place_of(tab, :soup) == "100 270 0"
  expect strip(tab) == "0 items left to move. Tonight will then cost 0 points."
  tab.click("Undo")
  expect forecast(tab) == 2 and tab.is_disabled("Undo")
  expect strip(tab) == "1 item left to move. Tonight will then cost 0 points."
  expect tab.name_of(css(".helped")) == "Helped on Monday"
}

test "the first Monday always gets the same plan" {
  set_time_limit(120s)
  tab = open_tab("/")
  staying = [Food.mayo, Food.pudding, Food.lemonade]
  before = staying.map(food => place_of(tab, food))
  ask_for_plan(tab)
  expect strip(tab) == "5 items left to move. Tonight will then cost 0 points."
  tab.click("Do it for me")
  expect place_of(tab, :lasagna) == "213 256 0" and place_of(tab, :bacon) == "88 310 0"
  expect place_of(tab, :milk) == "435 60 0" and place_of(tab, :dumplings) == "507 155 0"
  expect place_of(tab, :pickles) == "529 301 30"
  expect staying.map(food => place_of(tab, food)) == before
}

test "a shelf that costs nothing gets no question and no mark" {
  tab = open_with([at(:milk, 300, 100), at(:soup, 100, 270, due: 0)])
  tab.click("Show me how")
  expect tab.count(css("dialog")) == 0 and notices(tab) == ["Nothing needs moving."]
  wait(6s)
  expect strip(tab) == "" and helped_days(tab) == 0
}

test "a shelf that can't be bettered gets no plan and no mark" {
  set_time_limit(120s)
  tab = open_with(five_dinners)
  ask_for_plan(tab)
  expect notices(tab) == ["I found nothing better."]
  expect strip(tab) == "" and helped_days(tab) == 0
}

test "a plan saves furry butter, and leaves it its fur" {
  tab = open_with([at(:butter, 300, 60, due: 0, age: 2), at(:milk, 300, 280)])
  expect forecast(tab) == 17
  ask_for_plan(tab)
  expect strip(tab).ends_with("cost 0 points.")
  tab.click("Do it for me")
  tab.focus(piece(:butter))
  expect tab.texts(css("#chosen small")) == ["Due tonight · 5 cm tall · 2 nights of fur"]
  sleep_on_it(tab)
  expect tab.texts(css(".news p")) == ["Butter: slid out for dinner, after a shave."]
  expect tab.texts(css("#score")) == ["Score 100"]
}

test "a plan that isn't free says what it costs, and the night charges just that" {
  set_time_limit(120s)
  tab = open_with(six_dinners)
  expect forecast(tab) == 14
  ask_for_plan(tab)
  cost = [5, 6, 7, 8, 9, 10].first_where(it => strip(tab).ends_with("then cost {it} points."))
    else panic("the page says: {strip(tab)}")
  tab.click("Do it for me")
  sleep_on_it(tab)
  expect tab.texts(css("#score")) == ["Score {100 - cost}"]
}

test "the first week, played by plans, earns three stars and no best score" {
  set_time_limit(10m)
  tab = open_tab("/")
  for day in 0..7 {
    tab.click("Show me how")
    expect tab.is_visible("Count this week as helped?") == (day == 0)
    if day == 0 { tab.click("Show me a plan") }
    wait(1s)
    tab.click("Do it for me")
    sleep_on_it(tab)
    tab.press("escape")
  }

  expect tab.texts(css("#score")) == ["Score 100"] and tab.name_of(css(".stars")) == "3 of 3 stars"
  expect tab.texts(css("#helped")) == ["7 days were helped by a plan, so no best score was kept."]
  expect helped_days(tab) == 7 and tab.stored(:local, "best") is none
  tab.click("Replay this week")
  expect helped_days(tab) == 0
}

test "a plan that's hidden and reloaded away still costs the best score, unless it was declined" {
  (answer, helped, record) = each(("Show me a plan", 1, 50), ("Keep trying", 0, 100))
  tab = open_with(backward_milk, day: 6)
  tab.store(:local, "best", "[[\"solo\",50]]")
  tab.click("Show me how")
  tab.click(answer)
  wait(6s)
  expect tab.is_visible("Hide the plan") == (helped == 1)
  if helped == 1 { tab.click("Hide the plan") }
  tab.reload()
  for _ in 0..12 { tab.press_in(piece(:milk), "e") }
  sleep_on_it(tab)
  tab.click("See how the week went")
  expect tab.texts(css("#score")) == ["Score 100"] and helped_days(tab) == helped
  expect tab.texts(css("#helped"))
    == List.filled(helped, "1 day was helped by a plan, so no best score was kept.")
  tab.click("Play another week")
  expect tab.texts(css("#solo .best")) == ["Best: {record}"]
}

test "a plan stays through moves, hints and Undo, and a second one marks the day no more" {
  set_time_limit(120s)
  tab = open_with(backward_milk)
  tab.press_in(piece(:soup), "right")
  ask_for_plan(tab)
  tab.click("Undo")
  expect strip(tab).starts_with("2 items") and helped_days(tab) == 1
  tab.press_in(piece(:soup), "right")
  expect strip(tab).starts_with("1 item")
  tab.click("Hint")
  expect tab.is_visible("Hide the plan")
  tab.click("Undo")
  ask_for_plan(tab)
  expect saved_week(tab).helped == [0]
}

type Ending = hide | door | new_week | reload | other_tab | sleeping_tab

test "a plan ends when it's hidden, or the game moves on" {
  tab = open_with(backward_milk)
  ask_for_plan(tab)
  expect tab.is_visible("Do it for me")
  match Ending.all[each(0..Ending.all.size)] {
    :hide => {
      tab.press_in("Hide the plan", "enter")
      expect tab.is_focused("Show me how")
    }
    :door => tab.click("Close the door")
    :new_week => {
      tab.click("New week")
      tab.click(css("#solo"))
      expect helped_days(tab) == 0
    }
    :reload => tab.reload()
    :other_tab => open_tab("/").press_in(piece(:soup), "right")
    :sleeping_tab => {
      newer = json.encode(Week(:solo, 2))
      miss_save(tab, newer)
      tab.click("Do it for me")
      expect tab.stored(:local, "week") == newer
    }
  }

  expect strip(tab) == "" and not tab.is_visible("Do it for me")
}

test "a plan is for the shelf that's shown, with the held food set down" {
  tab = open_with([at(:butter, 300, 100), at(:milk, 500, 200)], helped: [0])
  pick_up(tab, 500, 200)
  point(tab, 300, 200)
  tab.press_in("Show me how", "enter")
  wait(1s)
  expect strip(tab) == "1 item left to move. Tonight will then cost 0 points."
  tab.press_in("Do it for me", "enter")
  tab.press("ctrl+z")
  expect place_of(tab, :milk) == "300 200 0" and place_of(tab, :butter) == "300 100 0"
}

test "no plan is shown if the mark of a helped week can't be saved" {
  tab = open_with(backward_milk)
  tab.set_storage_full(true)
  ask_for_plan(tab)
  expect tab.is_visible("A plan can't be shown until the game can be saved.")
  expect strip(tab) == "" and helped_days(tab) == 0
  tab.set_storage_full(false)
  ask_for_plan(tab)
  expect tab.is_visible("Do it for me") and helped_days(tab) == 1
}

fn start_thinking(tab: BrowserTab) {
  tab.click("Show me how")
  tab.click("Show me a plan")
  expect strip(tab) == "Thinking…"
}

test "a new week that's started during the search gets no plan and no mark" {
  set_time_limit(120s)
  tab = open_tab("/")
  crowded_sunday = played_by_plans(:family, 3, 6)
  tab.store(:local, "week", json.encode(crowded_sunday))
  start_thinking(tab)
  tab.click("New week")
  expect strip(tab) == "Thinking…"
  tab.click(css("#family"))
  always(() => strip(tab) == "" and helped_days(tab) == 0, () => wait(6s))
  expect tab.texts(css(".note h2")) == ["Monday"]
}

type Change = move | move_and_back | undo | face_door | hint | door | other_tab

test "any change to the game cancels the search" {
  set_time_limit(120s)
  tab = open_with(six_dinners)
  other = open_tab("/")
  tab.press_in(piece(:paella), "right")
  start_thinking(tab)
  match Change.all[each(0..Change.all.size)] {
    :move => tab.press_in(piece(:paella), "right")
    :move_and_back => {
      tab.press_in(piece(:paella), "right")
      tab.press("left")
    }
    :undo => tab.click("Undo")
    :face_door => tab.click("Face the door")
    :hint => tab.click("Hint")
    :door => tab.click("Close the door")
    :other_tab => other.press_in(piece(:paella), "right")
  }

  always(() => strip(tab) == "" and helped_days(tab) == 0, () => wait(6s))
}

test "no plan arrives behind the question about the bags" {
  tab = open_with(six_dinners + [at(:jam, 100, 640)])
  start_thinking(tab)
  tab.click("Close the door")
  wait(6s)
  tab.click("Close it anyway")
  wait(2s)
  expect tab.is_visible("Open the door on Tuesday") and helped_days(tab) == 0
}

test "food can be chosen and carried during the search, and the plan doesn't knock it away" {
  set_time_limit(120s)
  tab = open_with(six_dinners)
  start_thinking(tab)
  tab.click("Show me how")
  tab.press_in(piece(:paella), "enter")
  tab.press("right")
  expect strip(tab) == "Thinking…" and tab.count(css("dialog")) == 0
  wait(1s)
  expect tab.is_visible("Do it for me") and tab.count(css(".carried")) == 1
  expect place_of(tab, :paella) == "448 270 0"
}

test "the question goes if another tab changes the game" {
  tab = open_with(backward_milk)
  tab.click("Show me how")
  expect tab.count(css("dialog")) == 1
  open_tab("/").press_in(piece(:soup), "right")
  expect tab.count(css("dialog")) == 0 and strip(tab) == ""
}

test "a plan that's shown as another tab closes Sunday's door never leaves a best score" {
  tab = open_with(backward_milk, day: 6)
  other = open_tab("/")
  other.click("Close the door")
  ask_for_plan(tab)
  expect tab.is_visible("Do it for me")
  wait(2s)
  sleep_on_it(other)
  expect other.is_visible("See how the week went") and other.stored(:local, "best") is none
}

test "a tab that slept through a plan can't finish the week as unhelped" {
  tab = open_with(backward_milk, day: 6)
  tab.press_in(piece(:milk), "e")
  var helped = saved_week(tab)
  helped.mark_helped()
  miss_save(tab, json.encode(helped))
  if each(true, false) { tab.click("Undo") } else { sleep_on_it(tab) }
  sleep_on_it(tab)
  expect tab.is_visible("See how the week went") and tab.stored(:local, "best") is none
}
