import ./food { Food }
import ./item { Item }
import ./planner { plan_for, played_by_plans }
import ./samples { at, backward_milk, five_dinners, fridge_of, jumble, six_dinners }
import ./shopping { Household }
import ./week { Week }

// How many nights cost nothing, in a week that's played by plans alone.
fn free_nights(household: Household, seed: u32) -> Int {
  played_by_plans(household, seed, 7).nights.count(report => report.sum(score.cost) == 0)
}

test "every night of the first week has a free plan" {
  set_time_limit(120s)
  expect free_nights(:roommates, 278) == 7
}

test "at least 95 nights in 100 have a free plan, for each household" {
  set_time_limit(10m)
  household = Household.all[each(0..3)]
  expect 100 * List.filled_by(6, seed => free_nights(household, u32(seed))).sum() >= 95 * 6 * 7
}

test "milk that only needs turning is turned where it stands" {
  asked = fridge_of(backward_milk)
  plan = plan_for(asked, 0) else panic("the milk can be turned")
  expect plan.left_to_move(asked) == [at(:milk, 300, 100)]
}

test "six dinners that can't all slide out get a plan that misses one or two" {
  set_time_limit(120s)
  plan = plan_for(fridge_of(six_dinners), 0) else panic("two dinners can be turned round")
  expect 5 <= plan.cost <= 10
}

test "a shelf that costs nothing, or can't cost less, gets no plan" {
  set_time_limit(120s)
  items: List<Item> = each([], [at(:milk, 300, 100)], five_dinners)
  expect plan_for(fridge_of(items), 0) is none
}

test "the same shelf gets the same plan, whichever food came home first" {
  set_time_limit(120s)
  fridge = copy Week(:family, each(1, 2)).fridge
  plan = plan_for(fridge, 0) else panic("there's shopping to shelve")
  expect plan_for(fridge_of(fridge.items.values().reversed()), 0)?.packed == plan.packed
}

test "a shelf with no room for the shopping still gets a cheaper plan, with no move in vain" {
  set_time_limit(5m)
  var fridge = jumble(each(1, 2), 400)
  for slot, food in Food.all.filter(it => not fridge.items.has(it))[..4] {
    expect fridge.put(at(food, [63, 187, 413, 537][slot], 633, heading: 6))
  }

  plan = plan_for(fridge, 6) else panic("a jumble can be bettered")
  expect plan.cost == score.at_stake(plan.packed, 6) and 2 * plan.cost < score.at_stake(fridge, 6)
  for place in plan.left_to_move(fridge) {
    var calmer = copy plan.packed
    expect not calmer.put(fridge.items[place.food]) or score.at_stake(calmer, 6) > plan.cost
  }
}
