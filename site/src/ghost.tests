import test_tabs { BrowserTab, css, open_tab }
import ./compass { Point }
import ./food { Food }
import ./item { Item }
import ./player {
  ask_for_plan, drop_at, forecast, open_with, pick_up, piece, place_of, point, saved_week, travel,
}
import ./samples { at, backward_milk, jumble, six_dinners }

with test_tabs

fn outlined(tab: BrowserTab) -> List<Text> { tab.texts(css(".outline")) }

test "outlines go and come back as food reaches and leaves its place" {
  tab = open_with(backward_milk)
  expect outlined(tab).is_empty()
  ask_for_plan(tab)
  expect outlined(tab) == ["Milk"]
  tab.click("Do it for me")
  expect outlined(tab).is_empty()
  tab.press_in(piece(:soup), "e")
  expect outlined(tab) == ["Soup"]
  tab.press("q")
  expect outlined(tab).is_empty()
  tab.press("shift+left")
  expect outlined(tab) == ["Soup"]
  for _ in 0..4 { tab.click("Undo") }
  expect outlined(tab) == ["Milk"]
  tab.click("Hide the plan")
  expect outlined(tab).is_empty()
}

test "the chosen item's outline stands out" {
  set_time_limit(120s)
  tab = open_with(six_dinners)
  ask_for_plan(tab)
  expect tab.count(css(".outline.chosen")) == 0 and outlined(tab).size >= 2
  tab.focus(piece(:pie))
  expect tab.texts(css(".outline.chosen")) == ["Pie"]
}

test "each outline shows where its food and its label end up, and nothing else moves" {
  set_time_limit(120s)
  items = jumble(u32(each(0..3)), 12).items.values()
  tab = open_with(items)
  ask_for_plan(tab)
  expect tab.texts(css("#plan strong"))
    == ["{outlined(tab).size.with_noun("item", "items")} left to move."]
  promised = items.map(item => {
    outline = ".outline[data-food={item.food.name}]"
    if tab.count(css(outline)) == 0 { return none }
    tag = tab.attribute(css("{outline} .tag"), "transform")
    some((tag, tab.attribute(css("{outline} .label-side"), "points")))
  })

  tab.click("Do it for me")
  packed = saved_week(tab).fridge.items
  for i, item in items {
    place = packed[item.food]
    label = tab.attribute(css("#piece-{item.food.name} .label"), "points")
    drawn = (some("translate({place.center.x}.0,{place.center.y}.0)"), label)
    expect promised[i] == if place == item { none } else { drawn }
  }
}

test "the plan's strip covers no food or button, and keeps the page still, at four sizes" {
  set_time_limit(120s)
  tab = open_with([at(:cake, 125, 633, heading: 6), at(:pie, 300, 286, due: 0)])
  (width, height) = each((1280, 800), (1366, 650), (850, 600), (360, 740))
  tab.resize(width, height)
  tab.focus("Show me how")
  before = tab.bounding_boxes(css("#overhead, .toolbar, .note"))
  ask_for_plan(tab)
  expect tab.bounding_boxes(css("#overhead, .toolbar, .note")) == before
  strip = tab.bounding_box(css(".plan"))
  expect not tab.bounding_boxes(css(".lid, .toolbar, .note")).any(it => it.overlaps(strip))
  expect not tab.overflows_horizontally(css("html"))
    and not tab.overflows_horizontally(css(".plan"))
}

// Opens a shelf with its plan showing. It gives the planned center of one item, and its planned
// place as `place_of` would.
fn open_planned(items: [Item], food: Food) -> (BrowserTab, Point, Text) {
  tab = open_with(items)
  ask_for_plan(tab)
  tab.click("Do it for me")
  center = saved_week(tab).fridge.items[food].center
  place = place_of(tab, food)
  tab.click("Undo")
  (tab, center, place)
}

// The way to the middle of the shelf, where there's room.
fn inward(center: Point) -> Int {
  if center.x < 300 { 1 } else { -1 }
}

test "food that's let go near its outline lands on it, and further off keeps its own angle" {
  set_time_limit(120s)
  (tab, goal, planned) = open_planned(backward_milk, :milk)
  distance = each(10, 30)
  x = goal.x + distance * inward(goal)
  pick_up(tab, 300, 100)
  point(tab, F64(goal.x), F64(goal.y + 3))
  expect place_of(tab, :milk) == planned
  drop_at(tab, F64(x), F64(goal.y))
  expect place_of(tab, :milk) == if distance == 10 { planned } else { "{x} {goal.y} 180" }
  expect outlined(tab).size == if distance == 10 { 0 } else { 1 }
}

test "a finger can take the shopping to its outline on a phone" {
  set_time_limit(120s)
  (tab, goal, planned) = open_planned([at(:jam, 100, 640, heading: 12)], :jam)
  tab.resize(360, 740)
  tab.finger_down(css("#overhead"), 100, 640)
  tab.finger_move(css("#overhead"), F64(goal.x + 8 * inward(goal)), F64(goal.y))
  tab.finger_up()
  expect place_of(tab, :jam) == planned
}

test "food that's carried by the keys snaps at 15 mm, and turns from the angle that it shows" {
  set_time_limit(120s)
  (tab, goal, planned) = open_planned([at(:jam, 100, 640, heading: 12)], :jam)
  x = goal.x + 16 * inward(goal)
  tab.press_in(piece(:jam), "enter")
  travel(tab, 170 - 640, "up", "down")
  travel(tab, x - 100, "left", "right")
  travel(tab, goal.y - 170, "up", "down")
  expect place_of(tab, :jam) == "{x} {goal.y} 180"
  travel(tab, -inward(goal), "left", "right")
  expect place_of(tab, :jam) == planned
  tab.press("e")
  expect outlined(tab) == ["Jam"]
  tab.press("q")
  tab.press("enter")
  tab.reload()
  expect place_of(tab, :jam) == planned
}

test "turning or sliding food beside its outline doesn't snap it, but lifting it does" {
  set_time_limit(120s)
  (tab, goal, planned) = open_planned(backward_milk, :milk)
  tab.click("Do it for me")
  tab.focus(piece(:milk))
  travel(tab, 12 * inward(goal), "left", "right")
  expect place_of(tab, :milk).starts_with("{goal.x + 12 * inward(goal)} {goal.y} ")
  tab.press("e")
  tab.click("Turn clockwise")
  tab.hover(css(".knob .cap"))
  tab.pointer_down()
  drop_at(tab, F64(goal.x + 12 * inward(goal)), F64(goal.y - 90))

  // It may have shuffled aside to make room for a turn.
  milk = saved_week(tab).fridge.items[:milk]
  expect milk.heading == 12 and 0 < milk.center.squared_distance(goal) <= 15 * 15
  tab.press_in(piece(:milk), "enter")
  tab.press("enter")
  expect place_of(tab, :milk) == planned
}

test "a plan that's followed by hand costs what it said" {
  set_time_limit(120s)
  tab = open_tab("/")
  ask_for_plan(tab)
  tab.click("Do it for me")
  packed = saved_week(tab).fridge
  tab.click("Undo")

  // Food that finds no room on its outline lands beside it, and is tried again.
  for _ in 0..4 {
    for food, place in packed.items {
      now = saved_week(tab).fridge.items[food]
      if now == place { continue }
      pick_up(tab, F64(now.center.x), F64(now.center.y))
      drop_at(tab, F64(place.center.x + 5), F64(place.center.y - 5))
    }
  }

  expect outlined(tab).is_empty() and forecast(tab) == 0
}
