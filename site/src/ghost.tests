import json
import test_tabs { BrowserTab, css }
import ./player { ask_for_plan, open_with, piece, place_of }
import ./samples { at, backward_milk, jumble, six_dinners }
import ./week { Week }

with test_tabs

fn outlined(tab: BrowserTab) -> List<Text> { tab.texts(css(".outline")) }

test "outlines go and come back as food reaches and leaves its place" {
  tab = open_with(backward_milk)
  expect outlined(tab).is_empty()
  ask_for_plan(tab)
  expect outlined(tab) == ["Milk"]
  tab.click("Do it for me")
  expect outlined(tab).is_empty()
  tab.press_in(piece(:soup), "e")
  expect outlined(tab) == ["Soup"]
  tab.press("q")
  expect outlined(tab).is_empty()
  tab.press("shift+left")
  expect outlined(tab) == ["Soup"]
  for _ in 0..4 { tab.click("Undo") }
  expect outlined(tab) == ["Milk"]
  tab.click("Hide the plan")
  expect outlined(tab).is_empty()
}

test "the chosen item's outline stands out" {
  set_time_limit(120s)
  tab = open_with(six_dinners)
  ask_for_plan(tab)
  expect tab.count(css(".outline.chosen")) == 0 and outlined(tab).size >= 2
  tab.focus(piece(:pie))
  expect tab.texts(css(".outline.chosen")) == ["Pie"]
}

test "each outline shows where its food and its label end up, and nothing else moves" {
  set_time_limit(120s)
  items = jumble(u32(each(0..3)), 12).items.values()
  tab = open_with(items)
  ask_for_plan(tab)
  expect tab.texts(css("#plan strong"))
    == ["{outlined(tab).size.with_noun("item", "items")} left to move."]
  promised = items.map(item => {
    outline = ".outline[data-food={item.food.name}]"
    if tab.count(css(outline)) == 0 { return none }
    tag = tab.attribute(css("{outline} .tag"), "transform")
    some((tag, tab.attribute(css("{outline} .label-side"), "points")))
  })

  tab.click("Do it for me")
  packed = json.decode<Week>(tab.stored(:local, "week") else "").fridge.items
  for i, item in items {
    place = packed[item.food]
    label = tab.attribute(css("#piece-{item.food.name} .label"), "points")
    drawn = (some("translate({place.center.x}.0,{place.center.y}.0)"), label)
    expect promised[i] == if place == item { none } else { drawn }
  }
}

test "the plan's strip covers no food or button, and keeps the page still, at four sizes" {
  set_time_limit(120s)
  tab = open_with([at(:cake, 125, 633, heading: 6), at(:pie, 300, 286, due: 0)])
  (width, height) = each((1280, 800), (1366, 650), (850, 600), (360, 740))
  tab.resize(width, height)
  tab.focus("Show me how")
  before = tab.bounding_boxes(css("#overhead, .toolbar, .note"))
  ask_for_plan(tab)
  expect tab.bounding_boxes(css("#overhead, .toolbar, .note")) == before
  strip = tab.bounding_box(css(".plan"))
  expect not tab.bounding_boxes(css(".lid, .toolbar, .note")).any(it => it.overlaps(strip))
  expect not tab.overflows_horizontally(css("html"))
    and not tab.overflows_horizontally(css(".plan"))
}
