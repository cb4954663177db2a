part of facing

spec fn lists_hidden(hidden: [Item], fridge: Fridge) -> Bool {
  (every item in hidden {
    fridge.items.get(item.food) == item and is_hidden(item, fridge)
  }) and every _, item in fridge.items { hidden.has(item) or not is_hidden(item, fridge) }
}

spec fn is_turned(item: Item, fridge: Fridge) -> Bool {
  fridge.items.get(item.food) == doorward(item)
}

// Whether an item has been turned, or never could be without taking back one of the turns so far.
spec fn is_settled(item: Item, fridge: Fridge, turned: Fridge) -> Bool {
  is_turned(item, turned) or every other: Fridge {
    not (only_turns_hidden(fridge, other) and keeps_turns(turned, other) and is_turned(item, other))
  }
}

spec fn has_in_place(fridge: Fridge, hidden: [Item]) -> Bool {
  every item in hidden {
    fridge.items.get(item.food) == item or is_turned(item, fridge)
  }
}

// Whether `first` can turn only if the whole group does.
spec fn has_to_turn(group: [Item], first: Item, hidden: [Item]) -> Bool {
  group.has(first) and (every item in group { hidden.has(item) }) and every other: Fridge {
    if has_in_place(other, hidden) and is_turned(first, other) {
      every item in group { is_turned(item, other) }
    }
  }
}

// Whether the group, once it's turned, is clear of the other hidden food as that first stood.
spec fn clears_the_rest(group: [Item], hidden: [Item]) -> Bool {
  every other in hidden {
    group.has(other)
      or every item in group { are_apart(doorward(item).footprint(), other.footprint()) }
  }
}

spec fn fits(fridge: Fridge, group: [Item]) -> Bool {
  every food, item in fridge.items {
    placed(item, group).is_supported() and every other_food, other in fridge.items {
      food == other_food
        or are_apart(placed(item, group).footprint(), placed(other, group).footprint())
    }
  }
}

spec fn has_turned(group: [Item], before: Fridge, after: Fridge) -> Bool {
  every food: Food {
    after.items.get(food) == before.items.get(food).map(it => placed(it, group))
  }
}

proof fn only_adds_turns(
  first: Item,
  group: [Item],
  hidden: [Item],
  fridge: Fridge,
  turned: Fridge,
  next: Fridge,
) {
  require lists_hidden(hidden, fridge) and only_turns_hidden(fridge, turned)
  require has_to_turn(group, first, hidden) and has_turned(group, turned, next)

  claim only_turns_hidden(fridge, next) and is_turned(first, next)
  claim every item in hidden {
    if is_settled(item, fridge, turned) { is_settled(item, fridge, next) }
  }

  prove keeps_turns(turned, next)
}

// What stops a group is an edge, food that won't turn or food that has, so later turns can't help.
proof fn can_never_turn(
  first: Item,
  group: [Item],
  hidden: [Item],
  fridge: Fridge,
  turned: Fridge,
) {
  require lists_hidden(hidden, fridge) and only_turns_hidden(fridge, turned)
  require has_to_turn(group, first, hidden)
    and clears_the_rest(group, hidden)
    and not fits(turned, group)

  claim is_settled(first, fridge, turned)

  prove every other: Fridge {
    not (only_turns_hidden(fridge, other)
      and keeps_turns(turned, other)
      and is_turned(first, other))
  } by {
    if only_turns_hidden(fridge, other) and keeps_turns(turned, other) and is_turned(first, other) {
      prove has_in_place(other, hidden)
      prove every item in group { is_turned(item, other) }

      // Each item stands as it does in `other`, where it fits, or else is one that the group
      // clears.
      prove every food, item in turned.items {
        other.items.get(food) == placed(item, group) or (hidden.has(item) and not group.has(item))
      }

      prove every food, item in turned.items { placed(item, group).is_supported() }
      prove every food, item in turned.items {
        every other_food, neighbor in turned.items {
          food == other_food
            or not group.has(item)
            or are_apart(doorward(item).footprint(), placed(neighbor, group).footprint())
        }
      }

      prove fits(turned, group)
    }
  }
}
