// A better way to pack tonight's shelf. Anything may propose one, and the real rules decide here.
import ./fridge { Fridge, has_same_food }
import ./item { Day, Item }
import ./score
import ./week { Week }

// It's for the shelf `asked`, and packs the same food as in `packed`.
pub type Plan {
  pub readonly asked: Fridge,
  pub readonly today: Day,
  pub readonly packed: Fridge,
  pub readonly cost: Int,
}
  claim has_same_food(@asked, @packed)
  claim @cost == score.at_stake(@packed, @today) and @cost < score.at_stake(@asked, @today)
  claim every _, item in @asked.items { not is_moved_in_vain(item, @packed, @today) }

// Whether the item could have stayed as it was, with the rest unchanged, at no extra cost.
spec fn is_moved_in_vain(item: Item, packed: Fridge, today: Day) -> Bool {
  packed.items.get(item.food) != item
    and packed.has_room_for(item)
    and score.at_stake(packed.after_putting(item), today) <= score.at_stake(packed, today)
}

// Puts the food at the proposed places and angles, apart from what needn't move. It's none if some
// food has no place or no room, or if the night would cost no less.
pub fn Plan.of(asked: Fridge, today: Day, proposed: [Item]) -> Plan? {
  claim if result is some(plan) { plan.asked == asked and plan.today == today }

  packed = with_least_moved(asked, try repacked(asked, proposed), today)
  cost = score.at_stake(packed, today)
  if cost >= score.at_stake(asked, today) { return none }
  Plan { asked, today, packed, cost }
}

fn repacked(asked: Fridge, proposed: [Item]) -> Fridge? {
  claim if result is some(packed) { has_same_food(asked, packed) }

  var packed = Fridge()
  for food, item in asked.items {
    place = try proposed.first_where(it => it.food == food)
    if not packed.put(Item { ..item, center: place.center, heading: place.heading }) { return none }
  }

  packed
}

// Putting one item back can let another go back too, so this goes on until none can.
fn with_least_moved(asked: Fridge, take packed: Fridge, today: Day) -> Fridge {
  proved require has_same_food(asked, packed)

  claim has_same_food(asked, result)
  claim score.at_stake(result, today) <= score.at_stake(old packed, today)
  claim every _, item in asked.items { not is_moved_in_vain(item, result, today) }

  while first_that_could_stay(asked, packed, today) is some(item) {
    packed = packed.after_putting(item)
  }

  packed
}

fn first_that_could_stay(asked: Fridge, packed: Fridge, today: Day) -> Item? {
  claim if result is some(item) {
    asked.items.get(item.food) == item and is_moved_in_vain(item, packed, today)
  } else {
    every _, item in asked.items { not is_moved_in_vain(item, packed, today) }
  }

  cost = score.at_stake(packed, today)
  for item in asked.in_shop_order() {
    if packed.items.get(item.food) == item or not packed.has_room_for(item) { continue }
    if score.at_stake(packed.after_putting(item), today) <= cost { return item }
  }

  none
}

// The week with everything in its planned place, however it has been moved since the plan was made.
pub fn Plan.carried_out(self, take week: Week) -> Week {
  spec before = old week
  claim result.nights == before.nights and result.helped == before.helped
  claim has_same_food(before.fridge, result.fridge)
  claim if before.nights.size == @today and has_same_food(@asked, before.fridge) {
    score.at_stake(result.fridge, result.today()) == @cost
  }

  week.repack(@packed)
  week
}

// The planned places of the food that isn't at its place and angle yet.
pub fn Plan.left_to_move(self, fridge: Fridge) -> List<Item> {
  claim every food, place in @packed.items {
    result.has(place) == (fridge.items.get(food) != place)
  }

  claim result.size == @packed.items.values().count(it => fridge.items.get(it.food) != it)

  @packed.items.values().filter(place => fridge.items.get(place.food) != place)
}

// How near its planned center an item has to be brought to snap to it, in millimeters.
pub const snap_distance = 15

// The planned place and angle of food that's been brought near it, if there's room there.
pub fn Plan.snapped(self, fridge: Fridge, brought: Item) -> Item? {
  claim if @packed.items.get(brought.food) is some(place) {
    is_near = brought.center.squared_distance(place.center) <= 15 * 15
    result == if is_near and fridge.has_room_for(place) { some(place) } else { none }
  }

  place = try @packed.items.get(brought.food)
  is_near = brought.center.squared_distance(place.center) <= snap_distance * snap_distance
  if is_near and fridge.has_room_for(place) { place } else { none }
}
