// No claim says what a view draws. So this reads each sign on the page, closes the door, and
// compares them with what the saved game says became of the food.
import test_tabs { BrowserTab, css, wait }
import ./item { Item }
import ./player { forecast, open_with, pick_up, piece, point, saved_week }
import ./samples { jumble }

fn titles(items: [Item]) -> List<Text> { items.map(item => Text(item.food.title)) }

// Whether the selector finds one element for each of the items, and no more.
fn marks_just(tab: BrowserTab, selector: Str, items: [Item]) -> Bool {
  tab.count(css(selector)) == items.size
    and items.all(item => tab.count(css("{selector}[data-food={item.food.name}]")) == 1)
}

fn expect_signs_to_come_true(tab: BrowserTab, items: [Item], today: Int) {
  said_due = tab.texts(css("#tonight strong"))
  said_ready = tab.texts(css("#tonight .fine strong"))
  said_overlooked = tab.texts(css("#overlooked strong"))
  drawn_hidden = tab.texts(css(".unseen .name"))
  said_cost = forecast(tab)

  due = items.filter(item => (item.due else 7) <= today)
  expect marks_just(tab, ".packet", items) and marks_just(tab, ".lines", items)
  expect marks_just(tab, ".lane", due)
  expect marks_just(tab, ".lane.missed", due.filter(item => not said_ready.has(item.food.title)))

  tab.press_in("Close the door", "enter")
  drawn_leaving = tab.texts(css(".leaving .name"))
  wait(2s)
  morning = saved_week(tab).fridge.items
  news = tab.texts(css(".news p"))
  walked = items.filter(item => news.any(line => {
    line.starts_with("{item.food.title}:") and line.ends_with("walked out.")
  }))

  eaten = items.filter(item => not morning.has(item.food) and not walked.has(item))
  furred = items.filter(item => walked.has(item) or morning.get(item.food)?.age == item.age + 1)

  expect said_due == titles(due)
  expect said_ready == titles(eaten) and drawn_leaving == titles(eaten)
  expect drawn_hidden == titles(furred)
  expect said_overlooked == titles(furred.filter(item => not due.has(item)))
  cost = 2 * furred.size + 5 * (due.size - eaten.size) + 10 * walked.size
  expect said_cost == cost
  expect tab.texts(css("#score"))[0] == "Score {max(0, 100 - cost)}"
}

test "every sign on the page comes true that night" with test_tabs {
  set_time_limit(120s)
  (today, tries) = (each(0..7), each(8, 30))
  items = jumble(u32(10 * tries + today), tries).items.values()
  tab = open_with(items, day: today)
  expect_signs_to_come_true(tab, items, today)
}

test "the signs come true even if something is still being dragged or turned" with test_tabs {
  set_time_limit(120s)
  (today, is_turning) = (each(1, 3, 5), each(false, true))
  items = jumble(u32(today), 12).items.values()
  tab = open_with(items, day: today)
  held = items[0]
  pick_up(tab, F64(held.center.x), F64(held.center.y))
  if is_turning {
    tab.pointer_up()
    tab.hover(css(".knob .cap"))
    tab.pointer_down()
  }

  point(tab, 300, if is_turning { 0.0 } else { 320.0 })
  expect_signs_to_come_true(tab, items, today)
}

test "a finished week promises no dinner, and offers no move" with test_tabs {
  set_time_limit(120s)
  items = jumble(u32(each(0..3)), 12).items.values()
  tab = open_with(items, day: 7)
  for item in items {
    tab.press_in(piece(item.food), "enter")
    expect tab.count(css(".lane, .knob, .carried")) == 0
    said = tab.name_of(piece(item.food))
    expect not said.contains("slides") and not said.contains("blocked")
  }
}
