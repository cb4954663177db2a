// The starting shelf, and then each day's bags. A number is the night that the food is due.
fn dealt(household: Household, seed: u32) -> List<Text> {
  purchases = list_for(household, seed)
  List.filled_by(days_in_week + 1, round => {
    purchases
      .filter(it => it.arrives == Day.of(round - 1))
      .map(it => if it.due is some(night) { "{it.food.name} {night}" } else { Text(it.food.name) })
      .join(", ")
  })
}

// A save keeps only the seed of the shopping that's still to come. So a change that fails this
// would alter the weeks that people are in the middle of, and could lose their deliveries.
test "a saved seed goes on dealing the same week" {
  expect dealt(:solo, 7) == [
    "rice 0, jam, juice, salsa",
    "chicken 1, pesto",
    "cake 2",
    "pie 3, shrimp",
    "curry 4",
    "tacos 5, pudding",
    "noodles 6",
    "lasagna, cider",
  ]
  expect dealt(:roommates, 7) == [
    "rice 0, jam, juice 6, salsa 0, pesto 1, shrimp",
    "chicken 1, pudding",
    "cake 2, cider 2, eggs",
    "pie 3, cocoa",
    "curry 4, lemonade 3, paella 5",
    "tacos 6, yogurt, peaches 4",
    "noodles, cream 5",
    "lasagna, bacon, milk",
  ]
  expect dealt(:family, 7) == [
    "rice 0, jam 5, juice 3, salsa 0, pesto 0, shrimp 4, pudding",
    "chicken 1, cider, eggs 1",
    "cake 2, cocoa 3, lemonade 1, paella 3",
    "pie 4, yogurt 2, peaches 2",
    "curry 5, cream, bacon 4, milk",
    "tacos 6, cheese, soup, dumplings",
    "noodles, mustard 5, wine",
    "lasagna, pickles 6, mayo 6, butter",
  ]
}
