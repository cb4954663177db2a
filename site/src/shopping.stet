// Draws up a week's shopping list, with the night that each dinner is due. The same seed always
// gives the same week.
import json { Json }
import random { Rng }
import ./compass { Point, notches }
import ./food { Food }
import ./footprint { are_apart }
import ./fridge { Fridge }
import ./item { Day, Item, days_in_week, left_bag, right_bag, shelf }
import ./placing

part proofs/shopping

// `stocked` counts what's on the shelf to begin with, and `eaten` what's due each night.
pub table Household | title: Str   | blurb: Str         | stocked: Int | eaten: Int {
  solo              | "Just me"    | "Room to breathe"  | 4            | 1
  roommates         | "Roommates"  | "Snug by Friday"   | 6            | 2
  family            | "Full house" | "Every gap counts" | 7            | 3
}

// How many things come home on each day.
pub table bought(household: Household) -> [Int; days_in_week] {
  :solo      => [2, 1, 2, 1, 2, 1, 2]
  :roommates => [2, 3, 2, 3, 3, 2, 3]
  :family    => [3, 4, 3, 4, 4, 3, 4]
}

pub Household is Json

// Food that's on the shelf from the start has no `arrives` day.
pub data Purchase { key food: Food, arrives: Day?, due: Day? = none }

// Nothing is due before it has come home.
spec fn Purchase.is_in_time(self) -> Bool {
  if @due is some(night) { (@arrives else 0) <= night }
}

// No food is bought twice, and each day has its share.
spec fn is_full_shop(purchases: [Purchase], household: Household) -> Bool {
  purchases.all_distinct(it => it.food) and every day: Day {
    purchases.count(it => it.arrives == day) == bought(household)[day]
  }
}

pub fn list_for(household: Household, seed: u32) -> List<Purchase> {
  claim is_full_shop(result, household)
  claim every purchase in result { purchase.is_in_time() }

  var rng = random.new(seed)
  var purchases = deal(household, edit rng)
  for day in 0..days_in_week {
    choose_dinner(edit purchases, day, household.eaten, edit rng)
  }

  purchases
}

// Each food is in just one place: bought, or in one of the two piles that are left to deal.
spec fn are_all_different(purchases: [Purchase], others: [Food], dishes: [Food]) -> Bool {
  purchases.all_distinct(it => it.food)
    and others.all_distinct(it => it)
    and dishes.all_distinct(it => it)
    and every other in others { not dishes.has(other) }
    and every purchase in purchases {
      not others.has(purchase.food) and not dishes.has(purchase.food)
    }
}

// The starting shelf and each day's bags all get a dish of leftovers, and the rest is chance.
fn deal(household: Household, edit rng: Rng) -> List<Purchase> {
  claim is_full_shop(result, household)
  claim every purchase in result { purchase.due is none }

  (dishes, rest) = cut_piles(Food.all, edit rng)
  var others = rest
  var purchases = List<Purchase>()
  for round, dish in dishes {
    invariant are_all_different(purchases, others, dishes[round..])

    arrives = Day.of(round - 1)
    count = if arrives is some(day) { bought(household)[day] } else { household.stocked }
    purchases.push(Purchase { food: dish, arrives })
    for dealt in 1..count {
      invariant are_all_different(purchases, others, dishes[round + 1..])
      invariant every day: Day {
        purchases.count(it => it.arrives == day)
          == if day + 1 < round {
            bought(household)[day]
          } else if day == arrives {
            dealt
          } else {
            0
          }
      }

      purchases.push(Purchase { food: others.pop() else panic("the shop has run out"), arrives })
    }
  }

  purchases
}

// The dishes of leftovers that are sure to be dealt, and everything else, each in a random order.
fn cut_piles(shop: [Food], edit rng: Rng) -> (List<Food>, List<Food>) {
  proved require shop.all_distinct(it => it)
  proved require shop.count(food => food.is_leftovers) > days_in_week

  claim result.0.size == days_in_week + 1
  claim are_all_different([], result.1, result.0)

  proof filter_keeps_distinct(shop, it => it, food => food.is_leftovers)
  dishes = rng.sample(shop.filter(food => food.is_leftovers), days_in_week + 1)
  proof filter_keeps_distinct(shop, it => it, food => not dishes.has(food))
  var others = shop.filter(food => not dishes.has(food))
  spec unshuffled = others
  rng.shuffle(edit others)
  proof permutation_distinct(others, unshuffled, it => it)
  (dishes, others)
}

// Dinner is the oldest leftovers, with anything else that's in the house by then.
fn choose_dinner(edit purchases: List<Purchase>, day: Day, count: Int, edit rng: Rng) {
  claim purchases.size == (old purchases).size
  claim every i, before in old purchases {
    purchases[i] == before
      or ((before.arrives else 0) <= day and purchases[i] == Purchase { ..before, due: day })
  }

  proved require purchases.all_distinct(it => it.food)

  for course in 0..count {
    at_home = purchases.filter(it => it.due is none and (it.arrives else 0) <= day)
    chosen = if course == 0 {
      at_home.first_where(it => it.food.is_leftovers)
    } else {
      rng.choice(at_home.filter(it => not it.food.is_leftovers))
    }

    for edit purchase in purchases {
      if chosen?.food == purchase.food { purchase.due = day }
    }
  }
}

// The shelf as someone careless left it. Now and then a scatter leaves no gap for something large,
// and is tried again.
pub fn messy_shelf(purchases: [Purchase], seed: u32) -> Fridge {
  claim is_stocked(result, purchases.filter(it => it.arrives is none))

  var rng = random.stream(seed, 1)
  loop {
    if scatter(purchases.filter(it => it.arrives is none), edit rng) is some(fridge) {
      return fridge
    }
  }
}

// It has just these purchases, which are fresh and on the shelf.
spec fn is_stocked(fridge: Fridge, purchases: [Purchase]) -> Bool {
  (every it in purchases { fridge.items.has(it.food) }) and every food, item in fridge.items {
    item.is_shelved()
      and item.age == 0
      and any it in purchases { it.food == food and it.due == item.due }
  }
}

fn scatter(purchases: [Purchase], edit rng: Rng) -> Fridge? {
  claim if result is some(stocked) { is_stocked(stocked, purchases) }

  var fridge = Fridge()
  for i, purchase in purchases {
    invariant is_stocked(fridge, purchases[..i])

    center = Point { x: rng.between(60, shelf.right - 60), y: rng.between(50, shelf.front - 50) }
    twist = if rng.chance(0.3) { rng.below(notches) } else { rng.between(-2, 2) }
    wanted = Item {
      food: purchase.food,
      center,
      heading: compass.turned(0, twist),
      due: purchase.due,
    }

    _ = fridge.put(try placing.nearest(fridge, wanted))
  }

  fridge
}

// The bags have four places, and the fridge has room for only one of each food.
pub spec fn fits_in_bags(purchases: [Purchase], day: Day) -> Bool {
  purchases.all_distinct(it => it.food) and purchases.count(it => it.arrives == day) <= 4
}

// Brings a day's shopping home. The bags have to be empty, and then there's room for all of it.
pub fn deliver(edit fridge: Fridge, purchases: [Purchase], day: Day) {
  proved require every _, item in fridge.items { item.is_shelved() }
  proved require fits_in_bags(purchases, day)
  proved require every it in purchases { it.arrives != day or not fridge.items.has(it.food) }

  spec before = (old fridge).items
  claim every food, item in before { fridge.items.get(food) == item }
  claim is_delivered(old fridge, fridge, purchases, day)

  arriving = purchases.filter(it => it.arrives == day)
  proof filter_keeps_distinct(purchases, it => it.food, it => it.arrives == day)
  for slot, purchase in arriving {
    invariant every food, it in before { fridge.items.get(food) == it }
    invariant every i in 0..slot { fridge.items.get(arriving[i].food) == packed(arriving[i], i) }
    invariant every food, _ in fridge.items {
      before.has(food) or any i in 0..slot { arriving[i].food == food }
    }

    proof next_slot_is_free(fridge, arriving, slot)
    _ = fridge.put(packed(purchase, slot))
  }
}

// The food that's new in `after` is exactly that day's shopping, which is fresh and in the bags.
pub spec fn is_delivered(before: Fridge, after: Fridge, purchases: [Purchase], day: Day) -> Bool {
  (every food, _ in after.items {
    before.items.has(food) or any it in purchases { it.food == food and it.arrives == day }
  })
    and every it in purchases {
      if it.arrives == day {
        after.items.get(it.food) is some(item)
          and item.age == 0
          and item.due == it.due
          and not item.is_shelved()
      }
    }
}

// It's packed sideways, so that any two things fit in a bag.
fn packed(purchase: Purchase, slot: Int) -> Item {
  claim result.food == purchase.food and result.due == purchase.due and result.age == 0
  claim result.is_supported() and not result.is_shelved()

  bag = if slot % 2 == 0 { left_bag } else { right_bag }
  x = if slot == 0 or slot == 3 { bag.right - 63 } else { bag.left + 63 }
  center = Point { x, y: (bag.back + bag.front) / 2 }
  heading = if slot % 2 == 0 { compass.rightward } else { compass.leftward }
  Item { food: purchase.food, center, heading, due: purchase.due }
}
