// Whether food can slide straight out of the door, without turning or being lifted.
import ./compass { Heading, Point, notches }
import ./crossing { Fraction }
import ./footprint { are_apart, touches_on_slide }
import ./item { Item, shelf }

// Where an item's center is once it has slid clear of the shelf.
pub fn exit(item: Item) -> Point {
  claim result.x == item.center.x
  claim result.y * 1000 - item.footprint().reach(compass.doorward) > Int(shelf.front) * 1000

  overhang = item.footprint().reach(compass.doorward) / compass.unit
  Point { x: item.center.x, y: Int(shelf.front) + overhang + 1 }
}

pub spec fn touches_nothing_on_way_out(item: Item, shelved: [Item]) -> Bool {
  every other in shelved {
    other.food == item.food or every at: Fraction {
      not touches_on_slide(item.footprint(), exit(item), other.footprint(), at)
    }
  }
}

pub fn is_in_way(other: Item, item: Item) -> Bool {
  other.food != item.food and not item.footprint().slides_past(other.footprint(), exit(item))
}

pub fn is_clear(item: Item, shelved: [Item]) -> Bool {
  claim result == touches_nothing_on_way_out(item, shelved)

  not shelved.any(other => is_in_way(other, item))
}

// Wherever a dinner has got to on its way out, it could be set down without touching anything.
pub proof fn clear_lane_has_room(item: Item, other: Item, partway: Point) {
  require item.is_shelved() and other.food != item.food and not is_in_way(other, item)
  require partway.x == item.center.x and item.center.y <= partway.y <= exit(item).y

  spec moved = Item { ..item, center: partway }.footprint()
  claim are_apart(moved, other.footprint())

  spec end = exit(item)
  spec at = Fraction { part: partway.y - item.center.y, whole: end.y - item.center.y }
  prove not touches_on_slide(item.footprint(), end, other.footprint(), at)
  prove every side in 0..notches {
    moved.reach(side) == item.footprint().reach(side)
      and item.center.along(side) * (at.whole - at.part) + end.along(side) * at.part
        == partway.along(side) * at.whole
  }
}

// Nobody loses a dinner to something that's wholly behind it, or wholly to one side.
pub proof fn only_what_is_ahead_blocks(item: Item, other: Item, side: Heading) {
  require item.is_shelved() and compass.leftward <= side <= compass.rightward
  require item.footprint().is_short_of(other.footprint(), side)

  claim not is_in_way(other, item)

  prove other.footprint().is_short_of(item.footprint(), compass.turned(side, 12))
}
