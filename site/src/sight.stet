// Which labels can be seen from the door. Lines run in three dimensions, so they can pass over
// something low.
import ./compass { Point, notches }
import ./crossing { Fraction, Gap }
import ./food { Food }
import ./item { Item }
import ./label { Spot }

// The viewing spot.
pub const eye = Point { x: 300, y: 640 }
pub const eye_height = 135

// A glimpse of one corner isn't enough to read a label by.
pub const lines_needed = 3

pub type Ending = reaches | turned_away | blocked(by: Food, at: Fraction)
pub data Line { spot: Spot, ending: Ending }

pub spec fn is_in_front_of(spot: Spot) -> Bool {
  eye.along(spot.facing) > spot.point.along(spot.facing)
}

// Whether the eye is within an angle of straight ahead. Its cosine is given in thousandths.
spec fn is_within_angle(spot: Spot, cosine: Int) -> Bool {
  ahead = eye.along(spot.facing) - spot.point.along(spot.facing)
  ahead > 0 and ahead * ahead >= cosine * cosine * eye.squared_distance(spot.point)
}

// Whether one point of the line from the eye to a spot is on or inside an item.
pub spec fn passes_through(spot: Spot, item: Item, at: Fraction) -> Bool {
  item.footprint().is_under_line(eye, spot.point, at)
    and eye_height * (at.whole - at.part) + spot.height * at.part
      <= item.food.pack.height * at.whole
}

spec fn is_clear_until(spot: Spot, item: Item, stop: Fraction) -> Bool {
  every at: Fraction { not (at.is_before(stop) and passes_through(spot, item, at)) }
}

pub spec fn is_unblocked(spot: Spot, owner: Food, shelved: [Item]) -> Bool {
  every other in shelved {
    other.food == owner or every at: Fraction { not passes_through(spot, other, at) }
  }
}

// Print can't be read edge on, so the eye has to be within about 75 degrees of straight ahead,
// where the cosine is a quarter.
pub fn faces_eye(spot: Spot) -> Bool {
  claim if result { is_in_front_of(spot) }

  // These are the cosines of 75.5 and 75 degrees. The whole shelf is over 200 mm from the eye.
  claim if result { is_within_angle(spot, 250) }
  claim if is_within_angle(spot, 259) and eye.squared_distance(spot.point) >= 200 * 200 { result }

  ahead = (eye.along(spot.facing) - spot.point.along(spot.facing)) / compass.unit
  ahead > 0 and 16 * ahead * ahead >= eye.squared_distance(spot.point)
}

fn first_hit(spot: Spot, item: Item) -> Fraction? {
  claim (result is none) == every at: Fraction { not passes_through(spot, item, at) }
  claim if result is some(hit) {
    passes_through(spot, item, hit) and is_clear_until(spot, item, hit)
  }

  top = item.food.pack.height
  var gaps = item.footprint().line_gaps(eye, spot.point)
  gaps.push(Gap { start: eye_height - top, end: spot.height - top })

  crossing.first_contact(gaps)
}

// Every pack is convex, so one can't get in the way of its own label's front.
pub fn follow(spot: Spot, owner: Food, shelved: [Item]) -> Ending {
  claim (result is :reaches) == (faces_eye(spot) and is_unblocked(spot, owner, shelved))
  claim (result is :turned_away) == not faces_eye(spot)

  // The food that gets the blame is really in the way.
  claim if result is :blocked(screen, at) {
    screen != owner
      and any other in shelved { other.food == screen and passes_through(spot, other, at) }
  }

  // And the line is drawn through nothing on its way there.
  claim if result is :blocked(_, stop) {
    every other in shelved { other.food == owner or is_clear_until(spot, other, stop) }
  }

  if not faces_eye(spot) { return :turned_away }
  var ending = Ending.reaches
  for other in shelved {
    if other.food == owner { continue }
    hit = first_hit(spot, other) else continue
    if ending is :blocked(_, nearest) and nearest.is_before(hit) { continue }
    ending = :blocked(other.food, hit)
  }

  ending
}

pub fn lines(item: Item, shelved: [Item]) -> List<Line> {
  claim result.map(line => line.spot) == label.spots(item)
  claim every line in result { line.ending == follow(line.spot, item.food, shelved) }

  label.spots(item).map(spot => Line { spot, ending: follow(spot, item.food, shelved) })
}

pub fn is_seen(item: Item, shelved: [Item]) -> Bool {
  claim result
    == (label.spots(item).count(spot => faces_eye(spot) and is_unblocked(spot, item.food, shelved))
      >= 3)
  claim if result {
    any spot in label.spots(item) {
      is_in_front_of(spot) and is_unblocked(spot, item.food, shelved)
    }
  }

  label.spots(item).count(spot => follow(spot, item.food, shelved) is :reaches) >= lines_needed
}
