// Finds somewhere for food to land, so that nobody has to aim to the millimeter.
import ./compass { Heading, Point, notches, unit }
import ./fridge { Fridge }
import ./item { Item, Surface, left_bag, right_bag, shelf }

const search_step = 3

// How far food may land from where it's wanted, in millimeters. That's about the width of the
// widest pack, so it can get past a neighbor. Monday's shelf is scattered with this reach, so a
// change would deal other weeks.
pub const usual_reach = 150

// The keys can take food over the shelf, the bags and the floor between them.
pub const kitchen = Surface { ..shelf, front: left_bag.front }

// Whichever way a hop goes, it can't be longer than this and still land in the kitchen.
const longest_hop = max(kitchen.width(), kitchen.depth())

// The free place that's closest to the wanted one, on the closest surface. It's none if there's no
// room `within` that many millimeters.
pub fn nearest(fridge: Fridge, wanted: Item, within: Int = usual_reach) -> Item? {
  claim if result is some(found) {
    fridge.has_room_for(found) and found == Item { ..wanted, center: found.center }
  }

  // Food that's wanted on the shelf is never sent to a bag, where it would spoil.
  claim if result is some(found) and is_over_shelf(wanted.center) { found.is_shelved() }

  surface = closest_surface(wanted)
  start = pulled_onto(surface, wanted)
  if fridge.has_room_for(start) { return start }
  for distance in search_step..=within by search_step {
    for heading in 0..notches {
      tried =
        pulled_onto(surface, Item { ..start, center: start.center.stepped(heading, distance) })
      if fridge.has_room_for(tried) { return tried }
    }
  }

  none
}

spec fn is_over_shelf(point: Point) -> Bool {
  shelf.left <= point.x <= shelf.right and shelf.back <= point.y <= shelf.front
}

fn closest_surface(item: Item) -> Surface {
  claim if is_over_shelf(item.center) { result == shelf }

  [shelf, left_bag, right_bag].min_by(
    surface => pulled_onto(surface, item).center.squared_distance(item.center)
  ) else panic("there are three surfaces")
}

pub fn pulled_onto(surface: Surface, item: Item) -> Item {
  sideways = item.footprint().reach(compass.leftward).ceil_div(unit)
  lengthways = item.footprint().reach(compass.doorward).ceil_div(unit)
  x = item.center.x.clamp(Int(surface.left) + sideways, Int(surface.right) - sideways)
  y = item.center.y.clamp(Int(surface.back) + lengthways, Int(surface.front) - lengthways)
  Item { ..item, center: Point { x, y } }
}

// Where an arrow key sends an item. It goes up to `stride` millimeters, and stops at whatever it
// meets. If it can't move at all, it hops to the next free place in that direction.
pub fn nudged(fridge: Fridge, item: Item, toward: Heading, stride: Int) -> Item? {
  var reached: Item? = none
  for distance in 1..=longest_hop {
    tried = Item { ..item, center: item.center.stepped(toward, distance) }
    if fridge.has_room_for(tried) {
      reached = tried
      if distance >= stride { break }
    } else if reached is not none {
      break
    }
  }

  reached
}
