// The shelf in perspective, from the same spot that the sight lines start at. The picture's plane
// is the doorway, with y measured down from eye level.
import ./compass { notches }
import ./item { Item, shelf }
import ./shapes { Vector, eye }
import ./sight

// How large things look at a place on the shelf. It's 1 at the front edge.
pub fn scale_at(place: Vector) -> F64 { (eye.y - F64(shelf.front)) / (eye.y - place.y) }

pub fn project(place: Vector, height: Int) -> Vector {
  Vector { x: place.x - eye.x, y: F64(sight.eye_height - height) } * scale_at(place)
}

pub fn level(outline: [Vector], height: Int) -> List<Vector> {
  outline.map(place => project(place, height))
}

// The outline of an upright surface that stands over `strip`.
pub fn wall(strip: [Vector], bottom: Int, top: Int) -> List<Vector> {
  level(strip, top) + level(strip, bottom).reversed()
}

// The angles between which a round item can be seen, with its left edge first.
fn visible_angles(item: Item, radius: Int) -> (F64, F64) {
  to_eye = eye - Vector.at(item.center)
  spread = (F64(radius) / to_eye.length()).acos().to_degrees()
  (to_eye.angle() + spread, to_eye.angle() - spread)
}

// The part of an item's rim that faces the eye, from left to right.
pub fn near_side(item: Item) -> List<Vector> {
  if item.food.pack.outline is :round(radius) {
    (left, right) = visible_angles(item, radius)
    return shapes.arc(item, radius, left, right, pieces: 18)
  }

  faces = shapes.edges(shapes.rim(item))
    .filter(edge => edge.faces_eye())
    .sorted_by(edge => project(edge.to, 0).x)
  [faces[0].to] + faces.map(edge => edge.from)
}

// The part of a label that faces the eye, from left to right. It's empty if none of it does.
pub fn near_label(item: Item) -> List<Vector> {
  match item.food.pack.outline {
    :round(radius) => {
      (left, right) = visible_angles(item, radius)
      middle = (shapes.angle_of(item) + 180.0).floor_mod(360.0) - 180.0
      (from, to) = (min(left, middle + shapes.label_wrap), max(right, middle - shapes.label_wrap))
      if from > to { shapes.arc(item, radius, from, to) } else { [] }
    }
    :box(_, _) => {
      strip = shapes.label_strip(item)
      if project(strip[0], 0).x < project(strip[1], 0).x { strip } else { [] }
    }
  }
}

// The items in an order to paint them in. Distance alone won't do, since a small pot can be in
// front of a long tub whose middle is nearer.
pub fn back_to_front(items: [Item]) -> List<Item> {
  var waiting = items.map(span_of), painted = List<Item>()
  while not waiting.is_empty() {
    hindmost = waiting.find_where(it => not waiting.any(other => it.is_in_front_of(other)))
    painted.push(
      waiting.remove(hindmost else panic("convex shapes can't hide each other in a ring")).item
    )
  }

  painted
}

// How far an item stretches across the picture.
data Span { item: Item, left: F64, right: F64 }

fn span_of(item: Item) -> Span {
  base = level(near_side(item), 0)
  Span { item, left: base[0].x, right: base[base.size - 1].x }
}

// Some straight fence runs between any two items, and the one on the eye's side is in front. An
// overlap that's too thin to see doesn't count.
fn Span.is_in_front_of(self, other: Span) -> Bool {
  if min(@right, other.right) - max(@left, other.left) < 0.5 { return false }
  (near, far) = (@item.footprint(), other.item.footprint())
  for side in 0..notches {
    if near.is_short_of(far, side) {
      return sight.eye.along(side) < far.center.along(side) - far.reach(side)
    }
  }

  false
}
