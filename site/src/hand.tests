import test_tabs { css, open_tab }
import ./player { drop_at, forecast, open_with, pick_up, piece, place_of, point }
import ./samples { at }

with test_tabs

test "the sight lines follow a drag, and the drop is saved" {
  tab = open_with([at(:butter, 300, 100), at(:milk, 300, 200)])
  expect tab.name_of(piece(:butter)) == "Butter, hidden behind the milk"
  expect tab.count(css("[data-food=butter] .blocked")) == 5
  expect tab.count(css(".blocked[points='300.0,640.0 300.0,234.0']")) == 1
  expect tab.count(css(".spot.lit")) == 5 and tab.count(css("[data-food=milk] .spot.lit")) == 5
  pick_up(tab, 310, 210)
  point(tab, 510, 110)
  expect tab.name_of(piece(:butter)) == "Butter, in sight"
  expect tab.count(css("[data-food=butter] .reaches")) == 5
  tab.pointer_up()
  tab.reload()
  expect place_of(tab, :milk) == "500 100 0"
}

test "a drag is one step to undo, and a click is none" {
  tab = open_with([at(:jam, 100, 640)])
  tab.click(piece(:jam))
  expect tab.is_disabled("Undo")
  expect tab.texts(css("#chosen > *"))
    == ["Jam: still in the bag", "Keeps all week · 11 cm tall · fresh"]
  pick_up(tab, 100, 640)
  point(tab, 100, 300)
  drop_at(tab, -30, 100)
  expect place_of(tab, :jam) == "39 100 0"
  tab.click("Undo")
  expect place_of(tab, :jam) == "100 640 0" and tab.is_disabled("Undo")
}

test "the knob, the buttons and the wheel all turn the chosen item" {
  tab = open_with([at(:milk, 300, 200)])
  expect tab.is_disabled("Turn clockwise")
  tab.click(piece(:milk))
  pick_up(tab, 300, 262)
  drop_at(tab, 150, 200)
  expect place_of(tab, :milk) == "300 200 90"
  expect tab.name_of(piece(:milk)) == "Milk, turned away"
  tab.click("Turn counterclockwise")
  expect place_of(tab, :milk) == "300 200 75"
  tab.click("Turn clockwise")
  tab.scroll_by(piece(:milk), 0, 100)
  expect place_of(tab, :milk) == "300 200 105"
}

test "a second finger can't steal a drag, and an interrupted drag goes back" {
  tab = open_with([at(:jam, 100, 100), at(:milk, 500, 100)])
  tab.finger_down(css("#overhead"), 100, 100)
  tab.finger_move(css("#overhead"), 200, 200)
  tab.finger_down(css("#overhead"), 500, 100, finger: 2)
  tab.finger_move(css("#overhead"), 500, 250, finger: 2)
  tab.finger_up(finger: 2)
  expect place_of(tab, :jam) == "200 200 0" and place_of(tab, :milk) == "500 100 0"
  tab.cancel_touch()
  expect place_of(tab, :jam) == "100 100 0"
}

test "a move in another tab ends this tab's drag, and can't be undone from here" {
  tab = open_with([at(:jam, 100, 100), at(:milk, 500, 100)])
  other = open_tab("/")
  pick_up(tab, 100, 100)
  drop_at(tab, 100, 200)
  pick_up(tab, 100, 200)
  point(tab, 300, 200)
  pick_up(other, 500, 100)
  drop_at(other, 300, 200)
  tab.pointer_up()
  expect place_of(tab, :jam) == "100 200 0" and place_of(tab, :milk) == "300 200 0"
  expect tab.is_disabled("Undo")
}

test "the front view paints near things last, follows a drag, and chooses what's clicked" {
  tab = open_with([at(:cheese, 300, 250), at(:butter, 300, 100), at(:bacon, 80, 50, heading: 12)])
  expect tab.texts(css(".packet text")) == ["🧈 Butter", "🧀 Cheese"]
  pick_up(tab, 300, 250)
  point(tab, 300, 35)
  expect tab.texts(css(".packet text")) == ["🧀 Cheese", "🧈 Butter"]
  tab.pointer_up()
  tab.click(css(".packet[data-food=bacon]"))
  expect tab.texts(css("#chosen strong")) == ["Bacon: turned away"]
}

test "a box in a tight spot turns on to the next angle that fits" {
  tab = open_with([at(:lasagna, 66, 633, heading: 7), at(:cake, 196, 633, heading: 6)])
  tab.focus(piece(:lasagna))
  tab.click("Turn clockwise")
  expect place_of(tab, :lasagna) == "66 633 255"
}

test "shopping isn't in the front view, and can be chosen from the note" {
  tab = open_with([at(:milk, 300, 200), at(:jam, 100, 640, due: 3)])
  expect tab.count(css(".packet")) == 1
  tab.click(css("#overlooked button"))
  expect tab.texts(css("#chosen > *"))
    == ["Jam: still in the bag", "Due Thursday · 11 cm tall · fresh"]
}

test "the note and its forecast follow a drag before it's let go" {
  tab = open_with([at(:butter, 300, 100), at(:milk, 300, 200, age: 1)])
  expect tab.texts(css("#seen")) == ["1 of 2 labels in sight"] and forecast(tab) == 2
  pick_up(tab, 300, 200)
  point(tab, 500, 100)
  expect tab.texts(css("#seen")) == ["2 of 2 labels in sight"] and forecast(tab) == 0
}

test "food that's let go over a full bag stays at the last place that had room" {
  tab = open_with([
    at(:pie, 63, 633, heading: 6),
    at(:cake, 187, 633, heading: 6),
    at(:soup, 300, 100),
  ])
  pick_up(tab, 300, 100)
  point(tab, 120, 200)
  drop_at(tab, 120, 633)
  expect place_of(tab, :soup) == "120 200 0"
}
