import test_tabs { BoundingBox, BrowserTab, css, open_tab, wait }
import ./food { Food }
import ./overhead { frame }
import ./player { ask_for_plan, open_with, piece, place_of, sleep_on_it }
import ./samples { at }

with test_tabs

test "Monday starts with a stocked shelf and the day's shopping" {
  tab = open_tab("/")
  expect tab.count(css(".piece")) == 8
  expect tab.count(css(".piece[aria-label$='still in the bag']")) == 2
  expect tab.count(css(".spot")) == 6 * 5
}

// README.md gives this as its example.
test "four hints take the first Monday to a free night" {
  set_time_limit(180s)
  tab = open_tab("/")
  expect tab.texts(css("#seen, #forecast"))
    == ["4 of 8 labels in sight", "Closing now costs 29 points."]
  expect tab.texts(css(".words")) == [
    "Lasagna hidden behind the mayo, and blocked by the mayo and lemonade",
    "Pudding slides straight out",
    "Bacon turned away",
    "Dumplings still in the bag",
    "Pickles still in the bag",
  ]
  for (food, place, toolbar, note) in [
    (Food.lasagna, "528 292 0", "Lasagna: slides straight out", "Closing now costs 22 points."),
    (Food.dumplings, "200 48 0", "Dumplings: in sight", "Closing now costs 12 points."),
    (Food.pickles, "561 39 0", "Pickles: in sight", "Closing now costs 2 points."),
    (Food.bacon, "400 80 0", "Bacon: in sight", "All set for the night."),
  ] {
    tab.click("Hint")
    expect place_of(tab, food) == place
    expect tab.texts(css("#chosen strong, #forecast")) == [toolbar, note]
  }

  sleep_on_it(tab)
  expect tab.texts(css("dialog h2, .news p"))
    == ["Nothing lost", "Lasagna: slid out for dinner.", "Pudding: slid out for dinner."]
  tab.click("Open the door on Tuesday")
  expect tab.texts(css("#score, .note h2")) == ["Score 100", "Tuesday"]
}

test "the calendar marks today, lists its dinner, and keeps each night's cost" {
  set_time_limit(180s)
  tab = open_tab("/")
  tonight = tab.texts(css("#tonight strong")).map(name => name.lower_ascii()).join(", ")
  expect tab.name_of(css("[aria-current=date] .dinner")) == tonight
  while tab.is_enabled("Hint") { tab.click("Hint") }
  sleep_on_it(tab)
  expect tab.texts(css("dialog h2")) == ["Nothing lost"]
  tab.click("Open the door on Tuesday")
  expect tab.texts(css(".day")) == ["Mon ✓", "Tue", "Wed", "Thu", "Fri", "Sat", "Sun"]
  expect tab.texts(css("[aria-current=date] .day")) == ["Tue"]
}

test "a missed dinner is in the next day's cell of the calendar" {
  tab = open_tab("/")
  sleep_on_it(tab)
  tab.click("Open the door on Tuesday")
  expect tab.texts(css("#tonight strong")) == ["Lasagna", "Mayo"]
  expect tab.name_of(css("[aria-current=date] .dinner")) == "lasagna, mayo"
}

// Each night, the butter's fur costs 2 and the blocked cake 5. Sunday's two purchases spoil,
// for 20.
test "the week ends with its totals, and can be replayed" {
  tab = open_with(
    [at(:soup, 80, 270, due: 5), at(:cake, 300, 60, due: 5), at(:butter, 300, 300, heading: 12)],
    day: 5,
  )
  sleep_on_it(tab)
  tab.click("Open the door on Sunday")
  expect tab.texts(css("#score")) == ["Score 93"]
  sleep_on_it(tab)
  tab.click("See how the week went")
  expect tab.texts(css(".day"))[5..] == ["Sat −7", "Sun −27"]
  expect tab.texts(css(".summary dd")) == ["66", "1", "2", "2", "2"]
  expect tab.name_of(css(".stars")) == "1 of 3 stars" and not tab.is_visible("Close the door")
  tab.click("Replay this week")
  expect tab.texts(css("#score, .note h2")) == ["Score 100", "Monday"]
  expect tab.texts(css(".piece .name"))
    == Week(:solo, 1).fridge.items.keys().map(it => Text(it.title))
}

test "Sunday's missed dinner isn't shown as clear to slide out once the week is over" {
  tab = open_with([at(:cake, 300, 60, due: 6), at(:bacon, 300, 300, due: 6)], day: 6)
  expect tab.texts(css(".lane")) == ["blocked", "clear"]
  sleep_on_it(tab)
  tab.click("See how the week went")
  expect tab.texts(css(".lane")).is_empty() and tab.name_of(piece(:cake)) == "Cake, in sight"
}

test "the best score is kept, whether this week beats it or not" {
  (before, after) = each((50, 81), (95, 95))
  tab = open_with(
    [at(:soup, 80, 270, heading: 12, due: 6), at(:butter, 300, 300, heading: 12, age: 2)],
    day: 6,
  )
  tab.store(:local, "best", "[[\"solo\",{before}]]")
  sleep_on_it(tab)
  tab.reload()
  expect tab.texts(css(".summary dd")) == ["81", "0", "1", "2", "1"]
  tab.click("Play another week")
  expect tab.texts(css(".best")) == ["Best: {after}"] and tab.count(css("#solo .best")) == 1
}

test "helped days are marked and counted, and cost the best score but no points" {
  tab = open_with([at(:milk, 300, 100)], day: 6, helped: [1, 4])
  tab.press_in(piece(:milk), "e")
  tab.click("Undo")
  sleep_on_it(tab)
  tab.click("See how the week went")
  expect tab.count(css(".helped")) == 2
  expect tab.name_of(css("li:nth-child(2) .helped")) == "Helped on Tuesday"
  expect tab.name_of(css("li:nth-child(5) .helped")) == "Helped on Friday"
  expect tab.texts(css("#helped")) == ["2 days were helped by a plan, so no best score was kept."]
  expect tab.texts(css("#score")) == ["Score 100"] and tab.name_of(css(".stars")) == "3 of 3 stars"
  expect tab.stored(:local, "best") is none
  tab.click("Replay this week")
  expect tab.count(css(".helped")) == 0
}

test "a game that was saved before there were plans is unhelped" {
  tab = open_with([at(:milk, 300, 100)], day: 6)
  sleep_on_it(tab)
  expect tab.count(css(".helped, #helped")) == 0
    and tab.stored(:local, "best") == "[[\"solo\",100]]"
}

test "a week that's given up sets no best score" {
  tab = open_with([at(:milk, 300, 200)], day: 5)
  sleep_on_it(tab)
  tab.click("Open the door on Sunday")
  tab.click("New week")
  expect tab.count(css("#solo")) == 1 and tab.count(css(".best")) == 0
}

test "a new week that's started while the door is closing begins on Monday" {
  tab = open_with([at(:milk, 300, 200)], day: 3)
  tab.click("New week")
  tab.click("Cancel")
  expect tab.texts(css(".note h2")) == ["Thursday"]
  tab.click("Close the door")
  tab.click("New week")
  tab.click(css("#family"))
  wait(3s)
  expect tab.texts(css("h2")) == ["Monday"] and tab.count(css(".piece")) == 10
}

test "a damaged save gives a fresh week" {
  tab = open_with([at(:milk, 300, 200)], day: 3)
  tab.store(:local, "week", "mold")
  tab.reload()
  expect tab.texts(css(".note h2")) == ["Monday"]
}

test "the page fits a phone's width, and a small laptop's height" {
  tab = open_tab("/")
  tab.resize(360, 740)
  expect not tab.overflows_horizontally(css("html"))
  tab.resize(1366, 650)
  button = tab.bounding_box("Close the door")
  expect button.y + button.height <= 650.0
}

test "a pile of overdue dinners stays inside its cell, and leaves room for the note's lists" {
  tab = open_with(samples.jumble(1, 400).items.values(), day: 6)
  expect tab.count(css("#tonight li")) == 14
  tab.resize(1366, 650)
  expect tab.bounding_box(css(".lists")).height >= 100.0
  tab.resize(360, 740)
  expect not tab.overflows_horizontally(css("[aria-current=date]"))
}

test "nothing panics under random use" {
  set_time_limit(5m)
  open_with([at(:milk, 300, 200), at(:jam, 100, 640)]).run_random_steps(60)
}

fn scroll_to_end(tab: BrowserTab) {
  tab.scroll_by(css("h1"), 0, 5000)
  wait(500ms)
}

// These two don't aim at the shelf, since a step would first scroll all of it into view.
fn touch(tab: BrowserTab, food: Food) {
  (whole, lid) = (tab.bounding_box(piece(food)), tab.bounding_box(css("#piece-{food.name} .lid")))
  tab.finger_down(
    piece(food),
    lid.x + lid.width / 2.0 - whole.x,
    lid.y + lid.height / 2.0 - whole.y,
  )
}

// Goes to the point of the screen that showed (x, y) when the shelf was in that box.
fn slide_to(tab: BrowserTab, shelf: BoundingBox, x: F64, y: F64) {
  (tools, scale) = (tab.bounding_box(css(".tools")), shelf.width / F64(frame.width()))
  tab.finger_move(
    css(".tools"),
    shelf.x + (x - F64(frame.left)) * scale - tools.x,
    shelf.y + (y - F64(frame.back)) * scale - tools.y,
  )
}

test "a window that the game fits has nothing to scroll, and a plan doesn't move the shelf" {
  set_time_limit(5m)
  (width, height) = each((1920, 950), (1280, 800), (1366, 650))
  tab = open_tab("/")
  tab.resize(width, height)
  shelf = tab.bounding_box(css("#overhead"))
  scroll_to_end(tab)
  expect tab.bounding_box(css("#overhead")) == shelf
  ask_for_plan(tab)
  expect tab.bounding_box(css("#overhead")) == shelf
  tab.click("Hide the plan")
  expect tab.bounding_box(css("#overhead")) == shelf
}

test "on a phone that's scrolled to the end, dragged food lands where it was aimed" {
  set_time_limit(120s)
  tab = open_tab("/")
  tab.resize(390, 844)
  scroll_to_end(tab)
  shelf = tab.bounding_box(css("#overhead"))
  touch(tab, :pickles)
  slide_to(tab, shelf, 520, 280)
  expect tab.bounding_box(css("#overhead")) == shelf
  tab.finger_up()
  expect place_of(tab, :pickles).starts_with("520 280 ")
}

const windows = [
  (2560, 1300),
  (1440, 900),
  (1280, 600),
  (900, 700),
  (800, 1280),
  (844, 390),
  (390, 844),
  (320, 568),
]

test "in any window, scrolling stops at the game's end, and a plan leaves the shelf there" {
  set_time_limit(5m)
  (width, height) = windows[each(0..windows.size)]
  tab = open_with(samples.backward_milk, helped: [0])
  tab.resize(width, height)
  scroll_to_end(tab)
  game = tab.bounding_box(css("main"))
  expect game.y == 0.0 or game.y + game.height > F64(height) - 1.0

  // Giving the focus may scroll to the button, as Tab would.
  tab.focus("Show me how")
  shelf = tab.bounding_box(css("#overhead"))
  tab.press("enter")
  wait(1s)
  expect tab.is_visible("Hide the plan") and tab.bounding_box(css("#overhead")) == shelf
}

// On its way, the milk empties and fills the note's lists, and changes the toolbar's words and the
// view from the door.
test "the shelf keeps still all through a drag, however the page is scrolled" {
  set_time_limit(5m)
  (width, height, scrolled) = each(
    (390, 844, 5000),
    (390, 844, 130),
    (360, 860, 5000),
    (800, 1280, 5000),
    (900, 700, 5000),
    (1280, 600, 5000),
  )
  tab = open_with([
    at(:milk, 300, 280),
    at(:butter, 300, 190),
    at(:pesto, 270, 100),
    at(:cream, 340, 100),
    at(:soup, 100, 100, due: 0),
    at(:bacon, 520, 100, heading: 12),
  ])
  tab.resize(width, height)
  tab.scroll_by(css("h1"), 0, F64(scrolled))
  wait(500ms)
  shelf = tab.bounding_box(css("#overhead"))
  touch(tab, :milk)
  for (x, y) in [(550.0, 300.0), (100.0, 630.0), (130.0, 290.0), (480.0, 220.0), (300.0, 280.0)] {
    slide_to(tab, shelf, x, y)
    expect tab.bounding_box(css("#overhead")) == shelf
  }
}
