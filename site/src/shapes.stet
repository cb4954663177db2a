// Smooth outlines for the pictures. The rules never use these.
import ./compass { Point, degrees_per_notch }
import ./item { Item }
import ./label
import ./sight

pub data Vector { x: F64 = 0.0, y: F64 = 0.0 }
pub Vector is vector

pub fn Vector.at(point: Point) -> Vector { Vector { x: F64(point.x), y: F64(point.y) } }

pub fn Vector.rounded(self) -> Point {
  Point { x: @x.round().to_int_clamped(-5000, 5000), y: @y.round().to_int_clamped(-5000, 5000) }
}

pub fn Vector.length(self) -> F64 { @x.hypot(@y) }

// Angles are in degrees, and go clockwise from the door as headings do.
pub fn Vector.angle(self) -> F64 { (-@x).atan2(@y).to_degrees() }

pub fn Vector.toward(angle: F64) -> Vector {
  Vector { x: -angle.to_radians().sin(), y: angle.to_radians().cos() }
}

pub fn Vector.svg(self) -> Text { "{@x.to_fixed(1)},{@y.to_fixed(1)}" }
pub fn points(outline: [Vector]) -> Text { outline.map(point => point.svg()).join(" ") }

pub const eye = Vector.at(sight.eye)
pub const label_wrap = F64(label.wrap * degrees_per_notch)

pub fn angle_of(item: Item) -> F64 { F64(item.heading * degrees_per_notch) }

// A point in an item's own terms, as someone who faces its label would give it.
pub fn on_item(item: Item, ahead: Int, across: Int) -> Vector {
  Vector.at(item.center)
    + Vector.toward(angle_of(item)) * F64(ahead)
    + Vector.toward(angle_of(item) - 90.0) * F64(across)
}

pub fn arc(item: Item, radius: Int, from: F64, to: F64, pieces: Int = 12) -> List<Vector> {
  List.filled_by(pieces + 1, i => {
    Vector.at(item.center) + Vector.toward(from + (to - from) * F64(i) / F64(pieces)) * F64(radius)
  })
}

// The corners of an item's outline, clockwise.
pub fn rim(item: Item, inset: Int = 0) -> List<Vector> {
  match item.food.pack.outline {
    :round(radius) => arc(item, radius - inset, 0.0, 350.0, pieces: 35)
    :box(half_width, half_depth) => [(1, 1), (1, -1), (-1, -1), (-1, 1)].map(((ahead, across)) => {
      on_item(item, ahead * (half_depth - inset), across * (half_width - inset))
    })
  }
}

pub data Edge { from: Vector, to: Vector }

pub fn edges(outline: [Vector]) -> List<Edge> {
  List.filled_by(outline.size, i => Edge { from: outline[i], to: outline[(i + 1) % outline.size] })
}

pub fn Edge.faces_eye(self) -> Bool {
  (along, out) = (@to - @from, eye - @from)
  along.x * out.y < along.y * out.x
}

// The line that a label makes when it's seen from above, from its left to its right.
pub fn label_strip(item: Item) -> List<Vector> {
  match item.food.pack.outline {
    :round(radius) => arc(item, radius, angle_of(item) + label_wrap, angle_of(item) - label_wrap)
    :box(half_width, half_depth) => [-1, 1].map(side => {
      on_item(item, half_depth, side * (half_width - label.margin))
    })
  }
}

// The part of the shelf that an item hides. Above eye level that has no end, so it's cut off well
// beyond the back wall.
pub fn shadow(item: Item) -> List<Vector> {
  stretch = F64(sight.eye_height) / F64(max(sight.eye_height - item.food.pack.height, 40))
  edges(rim(item)).flat_map(edge => {
    [edge.from, edge.to].map(end => if edge.faces_eye() {
      end
    } else {
      eye + (end - eye) * stretch
    })
  })
}
