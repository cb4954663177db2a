fn jar(x: Int, y: Int) -> Footprint {
  Footprint { outline: :round(30), center: Point { x, y }, heading: 0 }
}

fn tub(x: Int, y: Int, heading: Heading) -> Footprint {
  Footprint { outline: :box(60, 20), center: Point { x, y }, heading }
}

test "the compass agrees with trigonometry" {
  heading = each(0..24)
  angle = F64(heading * 15).to_radians()
  expect F64(compass.direction(heading).x) == (-1000.0 * angle.sin()).round()
  expect F64(compass.direction(heading).y) == (1000.0 * angle.cos()).round()
}

test "jars that touch aren't apart" {
  expect not jar(0, 0).is_apart_from(jar(60, 0))
  expect jar(0, 0).is_apart_from(jar(61, 0))
  expect jar(0, 0).is_apart_from(jar(43, 43))
  expect not jar(0, 0).is_apart_from(jar(42, 42))
}

test "a box turns clockwise" {
  expect tub(0, 0, 0).covers(Point { x: 59, y: 19 })
  expect not tub(0, 0, 6).covers(Point { x: 21, y: 0 })
  expect tub(0, 0, 3).covers(Point { x: 40, y: 40 })
  expect not tub(0, 0, 3).covers(Point { x: 40, y: -40 })
}

test "boxes that cross overlap, though neither holds a corner of the other" {
  expect not tub(0, 0, 0).is_apart_from(tub(0, 0, 6))
}

test "a slide is stopped by what it would brush on the way, and not by what's behind it" {
  end = Point { x: 0, y: 500 }
  expect not tub(0, 0, 0).slides_past(jar(90, 200), end)
  expect tub(0, 0, 0).slides_past(jar(91, 200), end)
  expect tub(0, 0, 6).slides_past(jar(51, 200), end)
  expect tub(0, 0, 0).slides_past(jar(0, -51), end)
}
