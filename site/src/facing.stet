// Turning the labels that are out of sight to the door, with every item on its own center.
import ./compass
import ./food { Food }
import ./footprint { are_apart }
import ./fridge { Fridge }
import ./item { Item }
import ./sight

part proofs/facing

spec fn is_hidden(item: Item, fridge: Fridge) -> Bool {
  opaque
  item.is_shelved() and not sight.is_seen(item, fridge.shelved())
}

// Whether the two differ only in that some food, out of sight before, now faces the door.
pub spec fn only_turns_hidden(before: Fridge, after: Fridge) -> Bool {
  (every food, _ in after.items { before.items.has(food) }) and every food, item in before.items {
    after.items.get(food) == item
      or (is_hidden(item, before) and after.items.get(food) == Item { ..item, heading: 0 })
  }
}

// Whether all the food that faces the door in one does in the other too.
pub spec fn keeps_turns(one: Fridge, other: Fridge) -> Bool {
  every food, item in one.items { item.heading != 0 or other.items.get(food) == item }
}

// A box keeps its angle if it would end up in other food or over an edge. Of two that need the same
// space, the first in the shop's order gets it.
pub fn faced(fridge: Fridge) -> Fridge {
  claim only_turns_hidden(fridge, result)

  // There's no room to turn any more, even several at once. A Fridge is any packing that fits.
  claim every other: Fridge {
    if only_turns_hidden(fridge, other) and keeps_turns(result, other) {
      keeps_turns(other, result)
    }
  }

  hidden = hidden_food(fridge)
  var turned = copy fridge
  for i, item in hidden {
    invariant only_turns_hidden(fridge, turned)
    invariant every done in hidden[..i] { is_settled(done, fridge, turned) }

    group = turning_with(item, hidden)
    if with_turned(turned, group) is some(next) {
      proof only_adds_turns(item, group, hidden, fridge, turned, next)
      turned = next
    } else {
      proof can_never_turn(item, group, hidden, fridge, turned)
    }
  }

  turned
}

fn hidden_food(fridge: Fridge) -> List<Item> {
  claim lists_hidden(result, fridge)

  fridge.in_shop_order().filter(it => it.is_shelved() and not sight.is_seen(it, fridge.shelved()))
}

fn doorward(item: Item) -> Item { Item { ..item, heading: compass.doorward } }

// An item, the hidden food that has to turn to make room for it, the food that has to turn for
// that, and so on. Two boxes can each be in the other's way, and still fit once both have turned.
fn turning_with(first: Item, hidden: [Item]) -> List<Item> {
  proved require hidden.has(first)

  claim has_to_turn(result, first, hidden) and clears_the_rest(result, hidden)

  var group: List<Item> = [first]
  while hidden.first_where(it => not group.has(it) and stops_turn(it, group)) is some(next) {
    invariant has_to_turn(group, first, hidden)

    group.push(next)
  }

  group
}

fn stops_turn(other: Item, group: [Item]) -> Bool {
  group.any(item => not doorward(item).footprint().is_apart_from(other.footprint()))
}

// Turns the whole group at once. It's none if there's no room for that.
fn with_turned(fridge: Fridge, group: [Item]) -> Fridge? {
  claim if result is some(turned) {
    has_turned(group, fridge, turned)
  } else {
    not fits(fridge, group)
  }

  var turned = Fridge()
  for _, item in fridge.items {
    invariant every food: Food {
      turned.items.get(food)
        == if _rest.has(food) { none } else { fridge.items.get(food).map(it => placed(it, group)) }
    }

    if not turned.put(placed(item, group)) { return none }
  }

  turned
}

fn placed(item: Item, group: [Item]) -> Item {
  if group.has(item) { doorward(item) } else { item }
}
