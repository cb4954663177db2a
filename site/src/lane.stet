// Whether food can slide straight out of the door, without turning or being lifted.
import ./compass { Point }
import ./crossing { Fraction }
import ./footprint { touches_on_slide }
import ./item { Item, shelf }

// Where an item's center is once it has slid clear of the shelf.
pub fn exit(item: Item) -> Point {
  claim result.x == item.center.x
  claim result.y * 1000 - item.footprint().reach(compass.doorward) > Int(shelf.front) * 1000

  overhang = item.footprint().reach(compass.doorward) / compass.unit
  Point { x: item.center.x, y: Int(shelf.front) + overhang + 1 }
}

pub spec fn touches_nothing_on_way_out(item: Item, shelved: [Item]) -> Bool {
  every other in shelved {
    other.food == item.food or every at: Fraction {
      not touches_on_slide(item.footprint(), exit(item), other.footprint(), at)
    }
  }
}

pub fn is_in_way(other: Item, item: Item) -> Bool {
  other.food != item.food and not item.footprint().slides_past(other.footprint(), exit(item))
}

pub fn is_clear(item: Item, shelved: [Item]) -> Bool {
  claim result == touches_nothing_on_way_out(item, shelved)

  not shelved.any(other => is_in_way(other, item))
}
