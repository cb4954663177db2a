import ./samples { at, fridge_of }
import ./score

fn week_with(items: [Item], day: Int = 0) -> Week {
  Week { household: :solo, seed: 1, fridge: fridge_of(items), nights: List.filled_by(day, _ => []) }
}

test "all the shopping arrives on its day, fresh and in the bags" (
  household: Household,
  seed: u32,
) {
  var week = Week(household, seed)
  expect week.fridge.shelved().size == household.stocked
  for day in 0..7 {
    expect week.today() == day and not week.is_over()
    bagged = week.fridge.bagged()
    expect bagged.size == shopping.bought(household)[day]
    expect bagged.all(item => item.age == 0 and (item.due else day) >= day)
    week.close_door()
  }

  expect week.is_over() and week.fridge.bagged().is_empty()
}

test "every dinner has one dish of leftovers, and no food comes twice" (
  household: Household,
  seed: u32,
) {
  purchases = shopping.list_for(household, seed)
  expect Set.of(purchases.map(it => it.food)).size == purchases.size
  for day in 0..7 {
    dinner = purchases.filter(it => it.due == day)
    expect dinner.size == household.eaten
    expect dinner.count(it => it.food.is_leftovers) == 1
  }
}

test "slips add up, and the score stops at zero" {
  furry = Outcome { food: :jam, age: 0, was_due: false, fate: :aged }
  stuck = Outcome { food: :pie, age: 0, was_due: true, fate: :kept }
  gone = Outcome { food: :soup, age: 2, was_due: true, fate: :walked_out }
  eaten = Outcome { food: :rice, age: 1, was_due: true, fate: :eaten }
  expect score.after([]) == 100
  expect score.after([[furry, stuck], [gone, eaten]]) == 100 - 2 - 5 - 17
  expect score.after(List.filled(7, [gone])) == 0
  expect [100, 98, 80, 79, 50, 49].map(score.stars) == [3, 2, 2, 1, 1, 0]
}

test "a week starts even if its first scatter leaves no room" {
  expect Week(:family, 201).fridge.shelved().size == Household.family.stocked
}

test "food that spoils is taken off later dinners, and food that's missed is added" {
  var week = Week(:roommates, 278)
  expect week.dinner(0) == [:lasagna, :pudding] and week.dinner(1) == [:mayo, :dumplings]
  expect week.fridge.bagged().any(item => item.food == :dumplings)
  week.close_door()
  expect week.dinner(0) == [:lasagna, :pudding] and week.dinner(1) == [:lasagna, :mayo]
}

// This week's shopping list has lasagna on Wednesday.
test "furry food stays on later dinners until it walks out" {
  (age, dinner) = each((1, List.filled(1, Food.lasagna)), (2, List<Food>()))
  var week = week_with([at(:lasagna, 300, 200, heading: 12, due: 2, age: age)])
  week.close_door()
  expect week.dinner(2) == dinner
}

test "food that spoils is taken off a dinner that's still days away" {
  var week = week_with([at(:lasagna, 125, 633, due: 2)])
  expect week.dinner(2) == [:lasagna]
  week.close_door()
  expect week.dinner(2).is_empty()
}

test "a move is made if there's room, and otherwise changes nothing" {
  start = week_with([at(:milk, 100, 100), at(:jam, 100, 640, due: 3, age: 1)])
  var week = copy start
  week.move(:jam, Point { x: 183, y: 100 }, 5)
  week.move(:jam, Point { x: 300, y: 450 }, 5)
  week.move(:pie, Point { x: 400, y: 100 }, 5)
  expect week == start
  week.move(:jam, Point { x: 184, y: 100 }, 5)
  expect week.fridge.shelved()
    == [at(:milk, 100, 100), at(:jam, 184, 100, heading: 5, due: 3, age: 1)]
}

test "nothing moves or ages once the week is over" {
  over = week_with([at(:milk, 100, 100, heading: 12)], day: 7)
  var week = copy over
  week.move(:milk, Point { x: 300, y: 100 }, 0)
  week.repack(fridge_of([at(:milk, 300, 100)]))
  week.close_door()
  expect week == over
}

test "a save that already has some of tomorrow's shopping keeps it, and gets the rest" {
  [early, other] = shopping.list_for(:solo, 1).filter(it => it.arrives == 2).map(it => it.food)
    else panic("two things come on Wednesday")
  var week = week_with([at(early, 300, 200, age: 2)], day: 1)
  week.close_door()
  expect week.fridge.shelved() == [at(early, 300, 200, age: 2)]
  expect week.fridge.bagged().map(item => item.food) == [other]
}

test "repacking can swap two items, but can't change what food there is" {
  (milk, jam) = (at(:milk, 300, 100), at(:jam, 100, 100, due: 3, age: 1))
  start = week_with([at(:milk, 100, 100), at(:jam, 300, 100, due: 3, age: 1)])
  var week = copy start
  week.repack(fridge_of([milk]))
  week.repack(fridge_of([milk, jam, at(:pie, 500, 100)]))
  week.repack(fridge_of([milk, Item { ..jam, age: 0 }]))
  week.repack(fridge_of([milk, Item { ..jam, due: 4 }]))
  expect week == start
  week.repack(fridge_of([milk, jam]))
  expect week == week_with([milk, jam])
}

test "a day is helped once, and stays so through moves and nights" {
  var week = week_with([at(:milk, 100, 100)], day: 2)
  expect not week.is_helped()
  week.mark_helped()
  week.mark_helped()
  week.repack(fridge_of([at(:milk, 300, 100)]))
  week.close_door()
  week.close_door()
  week.mark_helped()
  expect week.is_helped() and week.helped == [2, 4]
}
