part of shopping

proof fn next_slot_is_free(fridge: Fridge, arriving: [Purchase], slot: Int) {
  require 0 <= slot < arriving.size <= 4
  require every _, other in fridge.items {
    other.is_shelved() or any i in 0..slot { other == packed(arriving[i], i) }
  }

  spec item = packed(arriving[slot], slot)
  claim fridge.has_room_for(item)

  prove every i in 0..slot {
    are_apart(item.footprint(), packed(arriving[i], i).footprint())
  } by {
    slots_are_apart(arriving[slot], slot, arriving[i], i)
  }

  prove every _, other in fridge.items { are_apart(item.footprint(), other.footprint()) } by {
    bags_are_apart_from_shelf(item, other)
  }
}

proof fn bags_are_apart_from_shelf(bagged: Item, other: Item) {
  require bagged.is_supported() and not bagged.is_shelved()

  claim if other.is_shelved() { are_apart(bagged.footprint(), other.footprint()) }

  prove if other.is_shelved() {
    other.footprint().is_short_of(bagged.footprint(), compass.doorward)
  }
}

proof fn slots_are_apart(a: Purchase, a_slot: Int, b: Purchase, b_slot: Int) {
  require 0 <= b_slot < a_slot < 4

  spec first = packed(a, a_slot).footprint()
  spec second = packed(b, b_slot).footprint()
  claim are_apart(first, second)

  prove first.is_short_of(second, compass.rightward) or second.is_short_of(first, compass.rightward)
}

pub proof fn fewer_still_fit(purchases: [Purchase], day: Day, keep: fn(Purchase) -> Bool) {
  require fits_in_bags(purchases, day)

  claim fits_in_bags(purchases.filter(keep), day)

  filter_keeps_distinct(purchases, it => it.food, keep)
  filter_counts_no_more(purchases, it => it.arrives == day, keep)
}

proof fn filter_counts_no_more<T: Exact>(list: [T], counts: fn(T) -> Bool, keep: fn(T) -> Bool) {
  claim list.filter(keep).count(counts) <= list.count(counts)
}

proof fn filter_keeps_distinct<T: Exact>(list: [T], food_of: fn(T) -> Food, keep: fn(T) -> Bool) {
  require list.all_distinct(food_of)

  claim list.filter(keep).all_distinct(food_of)
}
