import ./samples { at, fridge_of }

// What the page says of the first item.
fn verdict(items: [Item], today: Day = 0) -> Text { statuses(fridge_of(items), today)[0].verdict() }

test "furry food hides as much as fresh food, and no more" {
  (butter, age) = (at(:butter, 300, 100), each(0..3))
  expect verdict([butter, at(:milk, 344, 200, age: age)]) == "hidden behind the milk"
  expect verdict([butter, at(:milk, 345, 200, age: age)]) == "in sight"
}

test "a dinner's lane matters on its night and on every later one" {
  (cake, today) = (at(:cake, 300, 60, due: 1), each(0..7))
  expect verdict([cake, at(:butter, 426, 300)], today: today)
    == if today == 0 { "in sight" } else { "blocked by the butter" }
  expect verdict([cake, at(:butter, 427, 300)], today: today)
    == if today == 0 { "in sight" } else { "slides straight out" }
}

test "a dinner with two troubles is told both, and each culprit once" {
  others = [at(:milk, 255, 160), at(:juice, 345, 160), at(:pesto, 300, 300)]
  expect verdict([at(:curry, 300, 50, due: 0)] + others)
    == "hidden behind the milk and juice, and blocked by the milk, juice and pesto"
  expect verdict([at(:curry, 300, 50, heading: 12, due: 0)] + others)
    == "turned away, and blocked by the milk, juice and pesto"
}

test "a jar is called turned away only if clearing the view wouldn't help" {
  milk = at(:milk, 300, 200)
  expect verdict([at(:jam, 300, 100, heading: 4), milk]) == "hidden behind the milk"
  expect verdict([at(:jam, 300, 100, heading: 19), milk]) == "turned away"
}
