import ./samples { at, fridge_of, jumble }
import ./week { Week }

test "a tidy shelf needs no hint" {
  expect suggest(fridge_of([at(:milk, 300, 100), at(:soup, 100, 270, due: 0)]), 0) is none
}

test "each hint is a legal move, after which the night costs less" {
  var fridge = copy Week(:roommates, each(1, 2, 3)).fridge
  var moves = 0
  while suggest(fridge, 0) is some(moved) {
    before = score.at_stake(fridge, 0)
    expect fridge.put(moved)
    expect score.at_stake(fridge, 0) < before
    moves += 1
  }

  expect moves >= 2 and fridge.bagged().is_empty()
}

test "the quick price of a place is what the night charges" (seed: u32, today: Day) {
  fridge = jumble(seed, 20)
  for food, item in fridge.items {
    rest = survey.statuses(fridge.without(food), today)
    expect cost_with(item, rest, today) == score.at_stake(fridge, today)
  }
}
