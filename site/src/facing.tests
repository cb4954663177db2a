import ./food { Food }
import ./samples { at, fridge_of, jumble }

fn headings_after(items: [Item]) -> List<Int> {
  faced(fridge_of(items)).items.values().map(it => Int(it.heading))
}

test "an empty fridge stays empty" { expect headings_after([]).is_empty() }

// A carton that faces the door reaches 44 mm to each side.
test "a box turns only if it then stands wholly on the shelf" {
  expect headings_after([at(:milk, 44, 100, heading: 6)]) == [0]
  expect headings_after([at(:milk, 43, 100, heading: 6)]) == [6]
}

test "a box with no room beside food that's in sight keeps its angle, and the rest turn" {
  jam = at(:jam, 500, 100, heading: 12)
  expect headings_after([at(:milk, 300, 100, heading: 6), at(:juice, 389, 100), jam]) == [0, 0, 0]
  expect headings_after([at(:milk, 300, 100, heading: 6), at(:juice, 388, 100), jam]) == [6, 0, 0]
}

test "a box turns into the room that a later one's turn makes" {
  (cake, butter) = (at(:cake, 200, 100, heading: 6), at(:butter, 300, 205, heading: 6))
  expect not fridge_of([cake, butter]).has_room_for(at(:cake, 200, 100))
  expect headings_after([cake, butter]) == [0, 0]
}

test "two boxes that are in each other's way turn together, or not at all" {
  (cake, pie) = (at(:cake, 150, 100, heading: 6), at(:pie, 265, 215, heading: 6))
  expect not fridge_of([cake, pie]).has_room_for(at(:cake, 150, 100))
  expect not fridge_of([cake, pie]).has_room_for(at(:pie, 265, 215))
  expect headings_after([cake, pie]) == [0, 0]
  expect headings_after([cake, pie, at(:pesto, 360, 215)]) == [6, 6, 0]
}

test "of two boxes that need the same space, the first in the shop's order gets it" {
  (milk, juice) = (at(:milk, 300, 100, heading: 6), at(:juice, 380, 100, heading: 18))
  expect headings_after([milk, juice]) == [0, 18]
  expect headings_after([juice, milk]) == [18, 0]
}

// Whether the food would still fit if just these faced the door.
fn would_fit(fridge: Fridge, turning: [Food]) -> Bool {
  var packed = Fridge()
  for food, item in fridge.items {
    if not packed.put(Item { ..item, heading: if turning.has(food) { 0 } else { item.heading } }) {
      return false
    }
  }

  true
}

test "on crowded shelves, hidden food turns until no more of it could, alone or together" {
  set_time_limit(120s)
  before = jumble(u32(each(0..60)), 300)
  after = faced(before)
  expect after.items.keys() == before.items.keys()
  var turned = List<Food>(), left = List<Food>()
  for food, item in before.items {
    if item.heading == 0 or sight.is_seen(item, before.shelved()) {
      expect after.items[food] == item
    } else if after.items[food] == item {
      left.push(food)
    } else {
      expect after.items[food] == Item { ..item, heading: 0 }
      turned.push(food)
    }
  }

  var choices: List<List<Food>> = [turned]
  for food in left { choices += choices.map(choice => choice + [food]) }
  expect choices.filter(choice => would_fit(before, choice)) == [turned]
}
