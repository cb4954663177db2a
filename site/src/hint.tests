import ./samples { at, fridge_of }
import ./week { Week }

test "a tidy shelf needs no hint" {
  expect suggest(fridge_of([at(:milk, 300, 100), at(:soup, 100, 270, due: 0)]), 0) is none
}

test "each hint is a legal move, after which a full survey finds less trouble" {
  var fridge = copy Week(:roommates, each(1, 2, 3)).fridge
  var moves = 0
  while suggest(fridge, 0) is some(moved) {
    before = survey.statuses(fridge, 0).sum(trouble)
    expect fridge.put(moved)
    expect survey.statuses(fridge, 0).sum(trouble) < before
    moves += 1
  }

  expect moves >= 2 and fridge.bagged().is_empty()
}
