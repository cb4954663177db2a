import ./samples { at, fridge_of }

fn fates(items: [Item], today: Day = 0) -> List<Fate> {
  outcomes(fridge_of(items), today).map(outcome => outcome.fate)
}

test "dinner is eaten on its night or after, but not before" {
  soup = at(:soup, 300, 100, due: 2)
  expect fates([soup], today: 1) == [:kept]
  expect fates([soup], today: 2) == [:eaten]
  expect fates([soup], today: 3) == [:eaten]
}

test "a dinner that's missed all week is still eaten on Sunday" {
  var fridge = fridge_of([at(:cake, 300, 60, due: 0), at(:butter, 300, 300)])
  for day in 0..6 {
    expect outcomes(fridge, day).map(it => it.is_missed_dinner()) == [true, false]
    fridge = morning_after(fridge, day)
  }

  expect fates(fridge.without(:butter).shelved(), today: 6) == [:eaten]
}

test "dinner can't be lifted over something low, even though it's in sight" {
  cake = at(:cake, 300, 60, due: 0)
  expect fates([cake, at(:butter, 426, 300)]) == [:kept, :kept]
  expect fates([cake, at(:butter, 427, 300)]) == [:eaten, :kept]
}

test "one dinner blocks another" {
  expect fates([at(:cake, 300, 60, due: 0), at(:bacon, 300, 300, due: 0)]) == [:kept, :eaten]
}

test "dinner that can't be seen is forgotten" {
  expect fates([at(:curry, 300, 280, heading: 12, due: 0)]) == [:aged]
}

test "food behind tonight's dinner was hidden all day" {
  expect fates([at(:butter, 300, 180), at(:cake, 300, 280, due: 0)]) == [:aged, :eaten]
}

test "hidden food ages a step a night, and walks out on the third" {
  var fridge = fridge_of([at(:butter, 300, 100), at(:milk, 300, 200)])
  for day in 0..2 {
    fridge = morning_after(fridge, day)
    expect fridge.shelved().map(item => item.age) == [day + 1, 0]
  }

  expect fates(fridge.shelved()) == [:walked_out, :kept]
  expect morning_after(fridge, 2).shelved() == [at(:milk, 300, 200)]
}

test "fur neither grows nor shrinks in sight" {
  fridge = fridge_of([at(:jam, 300, 100, age: 2)])
  expect morning_after(fridge, 0) == fridge
}

test "food in a bag hides nothing, isn't eaten, and is gone by morning" {
  items = [at(:soup, 100, 100, due: 0), at(:milk, 100, 600, due: 0)]
  expect fates(items) == [:eaten, :left_out]
  expect morning_after(fridge_of(items), 0).items.size == 0
}
