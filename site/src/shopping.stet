// Plans a week's shopping and dinners. The same seed always gives the same week.
import json { Json }
import random { Rng }
import ./compass { Point, notches }
import ./food { Food }
import ./fridge { Fridge }
import ./item { Day, Item, days_in_week, left_bag, right_bag, shelf }
import ./placing

// `stocked` counts what's on the shelf to begin with, and `eaten` what's due each night.
pub table Household | title: Str   | blurb: Str         | stocked: Int | eaten: Int {
  solo              | "Just me"    | "Room to breathe"  | 4            | 1
  roommates         | "Roommates"  | "Snug by Friday"   | 6            | 2
  family            | "Full house" | "Every gap counts" | 7            | 3
}

// How many things come home on each day.
pub table bought(household: Household) -> [Int; days_in_week] {
  :solo      => [2, 1, 2, 1, 2, 1, 2]
  :roommates => [2, 3, 2, 3, 3, 2, 3]
  :family    => [3, 4, 3, 4, 4, 3, 4]
}

pub Household is Json

// Food that's on the shelf from the start has no `arrives` day.
pub data Purchase { key food: Food, arrives: Day?, due: Day? = none }

pub fn plan(household: Household, seed: u32) -> List<Purchase> {
  var rng = random.new(seed)
  var purchases = deal(household, edit rng)
  for day in 0..days_in_week { plan_dinner(edit purchases, day, household.eaten, edit rng) }
  purchases
}

// The starting shelf and each day's bags all get a dish of leftovers, and the rest is chance.
fn deal(household: Household, edit rng: Rng) -> List<Purchase> {
  dishes = rng.sample(Food.all.filter(food => food.is_leftovers), days_in_week + 1)
  var others = Food.all.filter(food => not dishes.has(food))
  rng.shuffle(edit others)

  var purchases = List<Purchase>()
  for round, dish in dishes {
    arrives = Day.of(round - 1)
    count = if arrives is some(day) { bought(household)[day] } else { household.stocked }
    purchases.push(Purchase { food: dish, arrives })
    for _ in 1..count {
      purchases.push(Purchase { food: others.pop() else panic("the shop has run out"), arrives })
    }
  }

  purchases
}

// Dinner is the oldest leftovers, with anything else that's in the house by then.
fn plan_dinner(edit purchases: List<Purchase>, day: Day, count: Int, edit rng: Rng) {
  for course in 0..count {
    at_home = purchases.filter(it => it.due is none and (it.arrives else 0) <= day)
    chosen = if course == 0 {
      at_home.first_where(it => it.food.is_leftovers)
    } else {
      rng.choice(at_home.filter(it => not it.food.is_leftovers))
    }

    for edit purchase in purchases {
      if chosen?.food == purchase.food { purchase.due = day }
    }
  }
}

// The shelf as someone careless left it. Now and then a scatter leaves no gap for something large,
// and is tried again.
pub fn messy_shelf(purchases: [Purchase], seed: u32) -> Fridge {
  var rng = random.stream(seed, 1)
  loop {
    if scatter(purchases.filter(it => it.arrives is none), edit rng) is some(fridge) {
      return fridge
    }
  }
}

fn scatter(purchases: [Purchase], edit rng: Rng) -> Fridge? {
  var fridge = Fridge()
  for purchase in purchases {
    center = Point { x: rng.between(60, shelf.right - 60), y: rng.between(50, shelf.front - 50) }
    twist = if rng.chance(0.3) { rng.below(notches) } else { rng.between(-2, 2) }
    wanted = Item {
      food: purchase.food,
      center,
      heading: compass.turned(0, twist),
      due: purchase.due,
    }

    _ = fridge.put(try placing.nearest(fridge, wanted))
  }

  fridge
}

// A day's shopping. It's packed sideways, so that any two things fit in a bag.
pub fn delivery(purchases: [Purchase], day: Day) -> List<Item> {
  var items = List<Item>()
  for slot, purchase in purchases.filter(it => it.arrives == day) {
    bag = if slot % 2 == 0 { left_bag } else { right_bag }
    x = if slot == 0 or slot == 3 { bag.right - 63 } else { bag.left + 63 }
    center = Point { x, y: (bag.back + bag.front) / 2 }
    heading = if slot % 2 == 0 { compass.rightward } else { compass.leftward }
    items.push(Item { food: purchase.food, center, heading, due: purchase.due })
  }

  items
}
