// Where an item's label is. It's halfway up one side, and wraps a third of the way round a jar.
import ./compass { Heading, Point, notches, unit }
import ./footprint { Footprint, Length }
import ./item { Item }

// A point on a label, and the way that the label faces there.
pub data Spot { point: Point, height: Length, facing: Heading }

// How far a jar's label goes to each side of its middle, in notches.
pub const wrap = 4

// The bare strip at each end of a box's label, in millimeters.
pub const margin = 7

spec fn is_on_labeled_side(spot: Spot, item: Item) -> Bool {
  turn = (spot.facing - item.heading).floor_mod(notches)
  if item.food.pack.outline is :round(_) { min(turn, notches - turn) < wrap } else { turn == 0 }
}

// To within a millimeter, the point is in the footprint, and as far out as that goes toward
// `facing`.
spec fn is_on_rim(point: Point, facing: Heading, patch: Footprint) -> Bool {
  opaque
  point.along(facing) >= patch.center.along(facing) + patch.reach(facing) - unit
    and every side in 0..notches {
      point.along(side) <= patch.center.along(side) + patch.reach(side) + unit
    }
}

// Five spots, from the left of the label to its right.
pub fn spots(item: Item) -> List<Spot> {
  claim result.size == 5
  claim every spot in result { is_on_labeled_side(spot, item) }
  claim every spot in result { is_on_rim(spot.point, spot.facing, item.footprint()) }
  claim every spot in result { 2 * spot.height == item.food.pack.height }

  height = item.food.pack.height / 2
  match item.food.pack.outline {
    :round(radius) => [3, 1, 0, -1, -3].map(offset => {
      facing = compass.turned(item.heading, offset)
      proof step_reaches_round_rim(item.footprint(), radius, facing)
      Spot { point: item.center.stepped(facing, radius), height, facing }
    })
    :box(half_width, half_depth) => [-4, -2, 0, 2, 4].map(fifths => {
      across = (half_width - margin) * fifths / 5
      point = item.center.stepped(item.heading, half_depth, across: across)
      proof step_reaches_box_front(item.footprint(), half_width, half_depth, across)
      Spot { point, height, facing: item.heading }
    })
  }
}

// The table of directions is rounded, so these two are stated for things of a pack's size.
proof fn step_reaches_round_rim(patch: Footprint, radius: Length, facing: Heading) {
  require patch.outline == :round(radius) and radius <= 100

  claim if patch.center.stepped(facing, radius) returns point {
    is_on_rim(point, facing, patch)
  } by {
    cases facing
  }
}

proof fn step_reaches_box_front(
  patch: Footprint,
  half_width: Length,
  half_depth: Length,
  across: Int,
) {
  require patch.outline == :box(half_width, half_depth)
  require across.abs() <= half_width <= 100 and half_depth <= 100

  claim if patch.center.stepped(patch.heading, half_depth, across: across) returns point {
    is_on_rim(point, patch.heading, patch)
  }
}
