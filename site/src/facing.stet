// Turning the labels that are out of sight to the door, with every item on its own center.
import ./compass
import ./fridge { Fridge }
import ./item { Item }
import ./sight

// A box keeps its angle if it would end up in other food or over an edge. Of two that need the same
// space, the first in the shop's order gets it.
pub fn faced(fridge: Fridge) -> Fridge {
  shelved = fridge.shelved()
  hidden = fridge.in_shop_order().filter(it => it.is_shelved() and not sight.is_seen(it, shelved))
  var turned = copy fridge
  for item in hidden {
    turned = with_turned(turned, turning_with(item, hidden)) else continue
  }

  turned
}

fn doorward(item: Item) -> Item { Item { ..item, heading: compass.doorward } }

// An item, the hidden food that has to turn to make room for it, the food that has to turn for
// that, and so on. Two boxes can each be in the other's way, and still fit once both have turned.
fn turning_with(first: Item, hidden: [Item]) -> List<Item> {
  var group: List<Item> = [first]
  while hidden.first_where(other => not group.has(other) and is_in_way(other, group))
      is some(next) {
    group.push(next)
  }

  group
}

fn is_in_way(other: Item, group: [Item]) -> Bool {
  group.any(item => not doorward(item).footprint().is_apart_from(other.footprint()))
}

// Turns the whole group at once. It's none if there's no room for that.
fn with_turned(fridge: Fridge, group: [Item]) -> Fridge? {
  var turned = Fridge()
  for _, item in fridge.items {
    if not turned.put(if group.has(item) { doorward(item) } else { item }) { return none }
  }

  turned
}
