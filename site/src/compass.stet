// Places and directions, as seen from above. Lengths are millimeters, x runs to the right, and y
// runs from the back wall toward the door.
import json { Json }

pub type Coordinate = Int where -10_000 <= it <= 10_000
pub data Point { x: Coordinate, y: Coordinate }
pub Point is Json

pub fn Point.moved(self, x: Int, y: Int) -> Point { Point { x: @x + x, y: @y + y } }

pub fn Point.squared_distance(self, other: Point) -> Int {
  (@x - other.x) * (@x - other.x) + (@y - other.y) * (@y - other.y)
}

// Things turn in notches. Heading 0 faces the door, and the numbers go up clockwise.
pub const notches = 24
pub const degrees_per_notch = 360 / notches
pub type Heading = Int where 0 <= it < notches
pub const doorward: Heading = 0
pub const leftward: Heading = 6
pub const backward: Heading = 12
pub const rightward: Heading = 18

pub fn turned(heading: Int, clockwise: Int) -> Heading { (heading + clockwise).floor_mod(notches) }

// A Direction is this long, so that its parts can be whole numbers.
pub const unit = 1000
pub type Part = Int where -unit <= it <= unit
pub data Direction { x: Part, y: Part }

const cosines: [Part; notches] = [
  1000, 966, 866, 707, 500, 259, 0, -259, -500, -707, -866, -966,
  -1000, -966, -866, -707, -500, -259, 0, 259, 500, 707, 866, 966,
]

pub fn direction(heading: Heading) -> Direction {
  Direction { x: cosines[(heading + notches / 4) % notches], y: cosines[heading] }
}

// How far a point lies along a heading, in thousandths of a millimeter.
pub fn Point.along(self, heading: Heading) -> Int {
  toward = direction(heading)
  @x * toward.x + @y * toward.y
}

// The point that's `ahead` along a heading, and `across` to the right of someone who faces that
// heading head on, to the nearest millimeter.
pub fn Point.stepped(self, heading: Heading, ahead: Int, across: Int = 0) -> Point {
  toward = direction(heading)
  @moved(
    to_millimeters(ahead * toward.x + across * toward.y),
    to_millimeters(ahead * toward.y - across * toward.x),
  )
}

fn to_millimeters(thousandths: Int) -> Int { (thousandths + unit / 2).floor_div(unit) }
