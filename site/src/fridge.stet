// The food that's in the house, on the shelf or in the shopping bags.
import json { Json }
import ./food { Food }
import ./footprint { are_apart }
import ./item { Age, Item }

pub type Fridge { pub readonly items: Map<Food, Item> }
  claim every food, item in @items { item.food == food and item.is_supported() }
  // allow(slow-guard): There's at most one of each food.
  claim every food, item in @items {
    every other_food, other in @items {
      food == other_food or are_apart(item.footprint(), other.footprint())
    }
  }

pub Fridge is Json

pub fn Fridge.new() -> Fridge {
  claim result.items.size == 0

  Fridge { items: Map() }
}

pub fn Fridge.shelved(self) -> List<Item> {
  // The rules look only at this list, so whatever it left out could block nothing.
  claim every _, item in @items { result.has(item) == item.is_shelved() }

  // Nor may it add anything, which would block food without being there.
  claim every item in result { @items.get(item.food) == item }
  claim result.size == @items.values().count(item => item.is_shelved())

  @items.values().filter(item => item.is_shelved())
}

pub fn Fridge.bagged(self) -> List<Item> {
  claim every _, item in @items { result.has(item) == not item.is_shelved() }
  claim every item in result { @items.get(item.food) == item }
  claim result.size == @items.values().count(item => not item.is_shelved())

  @items.values().filter(item => not item.is_shelved())
}

// All the food, in an order that doesn't depend on which came home first.
pub fn Fridge.in_shop_order(self) -> List<Item> {
  claim every _, item in @items { result.has(item) }
  claim every item in result { @items.get(item.food) == item }

  @items.values().sorted_by(item => Int(item.food))
}

// An item is never in its own way, so this also says whether one can be moved.
pub fn Fridge.has_room_for(self, item: Item) -> Bool {
  claim result
    == (item.is_supported() and every food, other in @items {
      food == item.food or are_apart(item.footprint(), other.footprint())
    })

  patch = item.footprint()
  item.is_supported()
    and @items.all((food, other) => food == item.food or patch.is_apart_from(other.footprint()))
}

// Adds an item or moves it. Returns false, and changes nothing, if there's no room.
pub fn Fridge.put(edit self, item: Item) -> Bool {
  claim result == (old self).has_room_for(item)
  claim if result { @items.get(item.food) == item } else { identical(self, old self) }
  claim every food: Food {
    food == item.food or @items.get(food) == (old @items).get(food)
  }

  if not @has_room_for(item) { return false }
  @items[item.food] = item
  true
}

// Gives each item a new age and leaves it where it stands. Those that are given none have gone.
pub fn Fridge.with_ages(self, age_of: fn(Item) -> Age?) -> Fridge {
  claim every food, item in @items {
    result.items.get(food) == age_of(item).map(age => Item { ..item, age })
  }

  claim every food, _ in result.items { @items.has(food) }

  var items = Map<Food, Item>()
  for food, item in @items {
    invariant every kept_food, kept in items {
      @items.get(kept_food) is some(before) and kept == Item { ..before, age: kept.age }
    }

    invariant every done_food, done in @items {
      items.get(done_food)
        == if _rest.has(done_food) { none } else { age_of(done).map(age => Item { ..done, age }) }
    }

    if age_of(item) is some(age) { items[food] = Item { ..item, age } }
  }

  Fridge { items }
}

pub fn Fridge.without(self, food: Food) -> Fridge {
  @with_ages(item => if item.food == food { none } else { item.age })
}

pub fn Fridge.after_putting(self, item: Item) -> Fridge {
  var after = copy self
  _ = after.put(item)
  after
}

// Whether the two differ only in where the food stands, and at what angles.
pub spec fn has_same_food(one: Fridge, other: Fridge) -> Bool {
  every food: Food {
    one.items.get(food).map(it => (it.age, it.due))
      == other.items.get(food).map(it => (it.age, it.due))
  }
}
