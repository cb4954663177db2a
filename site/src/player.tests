// Short ways for page tests to open a scene and play it.
import json
import test_tabs { BrowserTab, css, open_blank_tab, wait }
import ./food { Food }
import ./item { Item }
import ./samples { fridge_of }
import ./week { Week }

// The save of a game that has just these items. With no helped days, it's one from before there
// were plans.
pub fn saved_game(items: [Item], day: Int = 0, helped: [Int] = []) -> Text {
  marks = if helped.is_empty() { "" } else { ",\"helped\":{json.encode(helped.list())}" }
  fridge = json.encode(fridge_of(items))
  nights = List.filled(day, "[]").join(",")
  "\{\"household\":\"solo\",\"seed\":1,\"fridge\":{fridge},\"nights\":[{nights}]{marks}}"
}

pub fn open_with(items: [Item], day: Int = 0, helped: [Int] = []) -> BrowserTab {
  tab = open_blank_tab()
  tab.store(:local, "week", saved_game(items, day: day, helped: helped))
  tab.visit("/")
  tab
}

pub fn saved_week(tab: BrowserTab) -> Week { json.decode<Week>(tab.stored(:local, "week") else "") }

// Another tab saves this game, and this one sleeps through it.
pub fn miss_save(tab: BrowserTab, save: Str) { tab.store(:local, "week", save, is_heard: false) }

pub fn notices(tab: BrowserTab) -> List<Text> { tab.texts(css(".toast > span")) }

// What the note says that closing the door would cost. It panics at any other wording.
pub fn forecast(tab: BrowserTab) -> Int {
  said = tab.texts(css("#forecast"))
  if said == ["All set for the night."] { return 0 }
  for points in 1..1000 {
    if said == ["Closing now costs {points} points."] { return points }
  }

  panic("the note says: {said.join(", ")}")
}

pub fn point(tab: BrowserTab, x: F64, y: F64) { tab.point_at(css("#overhead"), x, y) }

pub fn pick_up(tab: BrowserTab, x: F64, y: F64) {
  point(tab, x, y)
  tab.pointer_down()
}

pub fn drop_at(tab: BrowserTab, x: F64, y: F64) {
  point(tab, x, y)
  tab.pointer_up()
}

pub fn piece(food: Food) -> Text { css("#piece-{food.name}") }

// Where a piece is drawn, as its x, its y and its angle.
pub fn place_of(tab: BrowserTab, food: Food) -> Text {
  transform = tab.attribute(css("#piece-{food.name} .lid"), "transform") else ""
  transform.replace("translate(", "").replace("rotate(", "").replace(")", "")
}

// Closes the door on whatever is in the bags, and waits for the report.
pub fn sleep_on_it(tab: BrowserTab) {
  tab.click("Close the door")
  if tab.is_visible("Close it anyway") { tab.click("Close it anyway") }
  wait(2s)
}

// Asks for a plan, says yes if there's a question, and waits for the answer.
pub fn ask_for_plan(tab: BrowserTab) {
  tab.click("Show me how")
  if tab.is_visible("Show me a plan") { tab.click("Show me a plan") }
  wait(1s)
}

// Presses arrow keys to go so many millimeters.
pub fn travel(tab: BrowserTab, distance: Int, backward: Str, forward: Str) {
  key = if distance < 0 { backward } else { forward }
  for _ in 0..distance.abs() / 8 { tab.press(key) }
  for _ in 0..distance.abs() % 8 { tab.press("shift+{key}") }
}
