import test_tabs { css }
import ./player { open_with, pick_up, piece, place_of, point }
import ./samples { at, backward_milk }

with test_tabs

test "the wheel turns only the chosen item, and only once it has rolled far enough" {
  tab = open_with(backward_milk)
  tab.scroll_by(piece(:milk), 0, 100)
  expect place_of(tab, :milk) == "300 100 180"
  tab.click(piece(:milk))
  tab.scroll_by(piece(:milk), 0, 25)
  expect place_of(tab, :milk) == "300 100 180"
  tab.scroll_by(piece(:milk), 0, 25)
  expect place_of(tab, :milk) == "300 100 195"
  tab.scroll_by(piece(:soup), 0, 100)
  expect place_of(tab, :milk) == "300 100 195" and place_of(tab, :soup) == "100 270 0"
}

test "dragged food gets a second shape once the pointer is over 20 mm from where it would land" {
  tab = open_with([at(:jam, 100, 100)])
  pick_up(tab, 100, 100)
  point(tab, 100, 321)
  expect place_of(tab, :jam) == "100 301 0" and tab.count(css(".carried")) == 0
  point(tab, 100, 322)
  expect place_of(tab, :jam) == "100 301 0"
  expect tab.attribute(css(".carried"), "points") == points(shapes.rim(at(:jam, 100, 322)))
  tab.pointer_up()
  expect place_of(tab, :jam) == "100 301 0" and tab.count(css(".carried")) == 0
}
