part of shopping

proof fn next_slot_is_free(fridge: Fridge, arriving: [Purchase], slot: Int) {
  require 0 <= slot < arriving.size <= 4
  require every _, other in fridge.items {
    other.is_shelved() or any i in 0..slot { other == packed(arriving[i], i) }
  }

  spec item = packed(arriving[slot], slot)
  claim fridge.has_room_for(item)

  // The slots are too far apart for any two packs to touch.
  prove every i in 0..slot {
    are_apart(item.footprint(), packed(arriving[i], i).footprint())
  }

  // The bags are wholly in front of the shelf.
  prove every _, other in fridge.items {
    if other.is_shelved() {
      other.footprint().is_short_of(item.footprint(), compass.doorward)
    }
  }
}

pub proof fn fewer_still_fit(purchases: [Purchase], day: Day, keep: fn(Purchase) -> Bool) {
  require fits_in_bags(purchases, day)

  claim fits_in_bags(purchases.filter(keep), day)
}

proof fn filter_keeps_distinct<T: Exact>(list: [T], food_of: fn(T) -> Food, keep: fn(T) -> Bool) {
  require list.all_distinct(food_of)

  claim list.filter(keep).all_distinct(food_of)
}
