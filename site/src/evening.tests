import test_tabs { css, open_tab, wait }
import ./player { drop_at, forecast, open_with, pick_up, piece, place_of, point, sleep_on_it }
import ./samples { at, backward_milk }

with test_tabs

test "the night goes as the note said it would" {
  tab = open_with([
    at(:soup, 80, 270, due: 0),
    at(:milk, 300, 200),
    at(:butter, 300, 100, age: 2),
    at(:cake, 520, 60, due: 0),
    at(:pesto, 560, 300),
    at(:bacon, 180, 40, heading: 12),
    at(:jam, 100, 640),
  ])
  expect tab.texts(css("#seen")) == ["4 of 7 labels in sight"]
  expect tab.texts(css("#tonight .words"))
    == ["Soup slides straight out", "Cake blocked by the pesto"]
  expect tab.texts(css(".lane")) == ["clear", "blocked"]
  expect tab.texts(css("#overlooked .words"))
    == ["Butter hidden behind the milk", "Bacon turned away", "Jam still in the bag"]
  expect forecast(tab) == 29

  sleep_on_it(tab)
  expect tab.texts(css("dialog .when, dialog h2")) == ["Monday night", "Were those footsteps?"]
  expect tab.texts(css(".news p")) == [
    "Soup: slid out for dinner.",
    "Bacon: grew fur (1 of 3).",
    "Cake: couldn't slide out for dinner.",
    "Jam: spoiled in the bag.",
    "Butter: got so furry that it walked out.",
  ]
  expect tab.texts(css(".news b")) == ["✓", "−2", "−5", "−10", "−12"]

  tab.click("Open the door on Tuesday")
  expect tab.count(css("#piece-soup, #piece-butter, #piece-jam")) == 0
  tab.focus(piece(:cake))
  expect tab.texts(css("#chosen small")) == ["Overdue since Monday · 12 cm tall · fresh"]
  tab.focus(piece(:bacon))
  expect tab.texts(css("#chosen small")) == ["Keeps all week · 5 cm tall · 1 night of fur"]
}

test "the door stays open for someone who forgot the shopping" {
  tab = open_with([at(:jam, 100, 640), at(:milk, 500, 640)])
  tab.click("Close the door")
  expect tab.is_visible("Leave the jam and milk out all night?")
  tab.click("Keep packing")
  wait(3s)
  expect tab.texts(css(".note h2")) == ["Monday"]
}

test "a single thing in a bag gets the warning, and Escape keeps it" {
  tab = open_with([at(:milk, 300, 200), at(:jam, 100, 640)])
  tab.click("Close the door")
  expect tab.is_visible("Leave the jam out all night?")
  tab.press("escape")
  wait(3s)
  expect tab.texts(css(".note h2")) == ["Monday"]
}

test "closing the door twice passes one night, and nothing can be moved or undone across it" {
  tab = open_with([at(:milk, 300, 200)])
  tab.focus(piece(:milk))
  tab.click("Turn clockwise")
  expect forecast(tab) == 0
  tab.click("Close the door")
  tab.click("Close the door")
  tab.focus(piece(:milk))
  tab.click("Turn clockwise")
  expect tab.is_disabled("Undo")
  wait(5s)
  tab.click("Open the door on Tuesday")
  expect place_of(tab, :milk) == "300 200 15" and tab.is_disabled("Undo")
}

test "no hint, plan, drag or key does anything while the door is closing" {
  tab = open_with(backward_milk)
  tab.click("Close the door")
  tab.click("Hint")
  tab.click("Show me how")
  pick_up(tab, 300, 100)
  point(tab, 500, 100)
  expect place_of(tab, :milk) == "300 100 180"
  drop_at(tab, 500, 100)
  tab.press_in(piece(:milk), "right")
  expect place_of(tab, :milk) == "300 100 180" and tab.texts(css("#plan")) == [""]
  expect tab.count(css(".closing")) == 1 and tab.count(css(".toast, dialog, .outline")) == 0
  wait(2s)
  tab.click("Open the door on Tuesday")
  expect tab.texts(css("#score, .note h2")) == ["Score 98", "Tuesday"]
  expect place_of(tab, :milk) == "300 100 180" and tab.count(css(".helped")) == 0
}

test "closing the door with food in hand keeps the note's promise" {
  tab = open_with([at(:butter, 300, 100, age: 2), at(:milk, 300, 200)])
  pick_up(tab, 300, 200)
  point(tab, 500, 100)
  expect forecast(tab) == 0
  tab.press_in("Close the door", "enter")
  wait(2s)
  expect tab.texts(css("dialog h2")) == ["Nothing lost"]
}

test "two tabs that close the door together pass one night" {
  tab = open_with([at(:milk, 300, 200)])
  other = open_tab("/")
  tab.click("Close the door")
  wait(200ms)
  other.click("Close the door")
  wait(5s)
  other.reload()
  expect other.texts(css(".note h2")) == ["Tuesday"]
}

test "both pictures show fur on hidden food alone, then eyes, and then a gap" {
  tab = open_with([at(:chicken, 300, 100, heading: 12), at(:wine, 500, 100)])
  for (coats, eyes) in [(2, 0), (2, 4), (0, 0)] {
    sleep_on_it(tab)
    tab.press("escape")
    expect tab.count(css("#piece-chicken .fur, .packet[data-food=chicken] .fur")) == coats
    expect tab.count(css(".fur")) == coats and tab.count(css(".eye")) == eyes
  }
}

test "a dinner that would be forgotten is flagged, even though its lane is empty" {
  tab = open_with([at(:soup, 80, 270, due: 0), at(:pie, 300, 200, heading: 12, due: 0)])
  expect tab.texts(css(".lane")) == ["clear", "unseen"]
  expect tab.attribute(css(".lane[data-food=soup] polyline"), "points")
    == "20.0,270.0 20.0,370.0 80.0,392.0 140.0,370.0 140.0,270.0"
  expect tab.count(css(".alarm")) == 1 and tab.count(css("#piece-pie .alarm")) == 1
}

test "only the dinner that gets eaten is shown sliding out" {
  tab = open_with([at(:cake, 300, 60, due: 0), at(:bacon, 300, 300, due: 0), at(:jam, 50, 50)])
  tab.click("Close the door")
  expect tab.texts(css(".leaving .name")) == ["Bacon"]
}

test "the doors open again if another tab starts a new week during the report" {
  tab = open_with([at(:milk, 300, 200)])
  sleep_on_it(tab)
  expect tab.is_visible("Open the door on Tuesday") and tab.count(css("#doorway .door")) == 2
  other = open_tab("/")
  other.click("New week")
  other.click(css("#solo"))
  expect tab.texts(css("h2")) == ["Monday"]
  expect tab.count(css("#doorway .door")) == 0
  sleep_on_it(other)
  expect tab.texts(css("h2")) == ["Tuesday"]
}

test "a night passes once, and is reported, even if it can't be saved" {
  tab = open_with([at(:milk, 300, 200, heading: 12)])
  tab.set_storage_full(true)
  for coat in 1..=2 {
    sleep_on_it(tab)
    expect tab.texts(css(".news p"))[0] == "Milk: grew fur ({coat} of 3)."
    tab.press("escape")
  }
}

test "the report's headline and story fit each kind of night" {
  butter = at(:butter, 300, 300)
  (item, title, told, cost) = each(
    (
      at(:soup, 80, 270, due: 0, age: 1),
      "Nothing lost",
      "Soup: slid out for dinner, after a shave.",
      0,
    ),
    (
      at(:cake, 300, 60, due: 0),
      "Someone went to bed hungry",
      "Cake: couldn't slide out for dinner.",
      5,
    ),
    (
      at(:jam, 100, 640, due: 0),
      "What's that smell?",
      "Jam: missed dinner, and spoiled in the bag.",
      15,
    ),
    (
      at(:pie, 80, 270, heading: 12, due: 0, age: 1),
      "Something stirred in the dark",
      "Pie: missed dinner, and grew fur (2 of 3).",
      7,
    ),
    (
      at(:pie, 80, 270, heading: 12, due: 0, age: 2),
      "Were those footsteps?",
      "Pie: missed dinner, and got so furry that it walked out.",
      17,
    ),
  )
  tab = open_with([item, butter], day: 3)
  expect tab.texts(css("#tonight strong")) == [item.food.title]
  expect forecast(tab) == cost
  sleep_on_it(tab)
  expect tab.texts(css("dialog h2, .news p")) == [title, told]
  tab.press("escape")
  expect tab.texts(css("#score"))[0] == "Score {100 - cost}"
}
