// A slow, plain model of the rules, with true circles, real angles and floats. The proofs share the
// game's table of directions, its footprints and its viewing spot, so this uses none of those.
import ./item { Item }
import ./label { Spot }
import ./samples { jumble }
import ./survey

// The rules give a jar 24 sides, which adds just over half a millimeter to the widest. So things
// that miss by less than this may count as touching.
const padding = 1.2

// Directions are rounded to thousandths, so things that graze by less than this may count as
// missing.
const rounding = 0.15

data Place { x: F64, y: F64, height: F64 = 0.0 }
Place is vector

const eye = Place { x: 300, y: 640, height: 135 }

fn center_of(item: Item) -> Place { Place { x: F64(item.center.x), y: F64(item.center.y) } }

fn place_of(spot: Spot) -> Place {
  Place { x: F64(spot.point.x), y: F64(spot.point.y), height: F64(spot.height) }
}

fn Place.turned(self, notches: Int) -> Place {
  angle = F64(15 * notches).to_radians()
  Place { x: @x * angle.cos() - @y * angle.sin(), y: @x * angle.sin() + @y * angle.cos() }
}

// How far a place is from an item, as seen from above. Inside, it's negative.
fn distance(place: Place, item: Item) -> F64 {
  own = (place - center_of(item)).turned(-item.heading)
  match item.food.pack.outline {
    :round(radius) => own.x.hypot(own.y) - F64(radius)
    :box(half_width, half_depth) => {
      (x, y) = (own.x.abs() - F64(half_width), own.y.abs() - F64(half_depth))
      if x > 0.0 and y > 0.0 { x.hypot(y) } else { max(x, y) }
    }
  }
}

// How close a straight trip comes to an item. That falls and then rises, so thirds can be dropped.
fn closest_approach(start: Place, end: Place, item: Item) -> F64 {
  var from = start, to = end
  for _ in 0..25 {
    third = (to - from) / 3.0
    if clearance(from + third, item) < clearance(to - third, item) {
      to = to - third
    } else {
      from = from + third
    }
  }

  clearance(from, item)
}

fn clearance(place: Place, item: Item) -> F64 {
  max(distance(place, item), place.height - F64(item.food.pack.height))
}

// How close a jar, or the corners of a box, come to `other` while moving by `travel`.
fn closest_corner(item: Item, travel: Place, other: Item) -> F64 {
  center = center_of(item)
  match item.food.pack.outline {
    :round(radius) => closest_approach(center, center + travel, other) - F64(radius)
    :box(half_width, half_depth) => least([(1, 1), (1, -1), (-1, 1), (-1, -1)].map(((x, y)) => {
      corner =
        center + Place { x: F64(x * half_width), y: F64(y * half_depth) }.turned(item.heading)
      closest_approach(corner, corner + travel, other)
    }))
  }
}

fn least(gaps: [F64]) -> F64 { gaps.min() else 1000.0 }

fn degrees_off_straight(spot: Spot) -> F64 {
  to_eye = (eye - place_of(spot)).turned(-spot.facing)
  to_eye.x.atan2(to_eye.y).to_degrees().abs()
}

test "each sight line ends as it would among real jars and boxes" (seed: u32) {
  fridge = jumble(seed, 30)
  for status in survey.statuses(fridge, 0) {
    others = fridge.items.values().filter(other => other != status.item)
    for line in status.lines {
      angle = degrees_off_straight(line.spot)
      gap = least(others.map(other => closest_approach(eye, place_of(line.spot), other)))
      expect match line.ending {
        :reaches => angle < 75.6 and gap > -rounding
        :blocked(_, _) => angle < 75.6 and gap < padding
        :turned_away => angle > 75.0
      }
    }
  }
}

test "a dinner is blocked by just what a real one would hit" (seed: u32) {
  fridge = jumble(seed, 30)
  out = Place { x: 0, y: 500 }
  for status in survey.statuses(fridge, 6) {
    dinner = status.item
    if dinner.due is none { continue }
    for other in fridge.items.values().filter(it => it != dinner) {
      gap = min(closest_corner(dinner, out, other), closest_corner(other, out * -1.0, dinner))
      expect if status.in_the_way.has(other.food) { gap < padding } else { gap > -rounding }
    }
  }
}
