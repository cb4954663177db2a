// Where an item's label is. It's halfway up one side, and wraps a third of the way round a jar.
import ./compass { Heading, Point }
import ./footprint { Length }
import ./item { Item }

// A point on a label, and the way that the label faces there.
pub data Spot { point: Point, height: Length, facing: Heading }

// How far a jar's label goes to each side of its middle, in notches.
pub const wrap = 4

// The bare strip at each end of a box's label, in millimeters.
pub const margin = 7

// Five spots, from the left of the label to its right.
pub fn spots(item: Item) -> List<Spot> {
  claim result.size == 5

  height = item.food.pack.height / 2
  match item.food.pack.outline {
    :round(radius) => [3, 1, 0, -1, -3].map(offset => {
      facing = compass.turned(item.heading, offset)
      Spot { point: item.center.stepped(facing, radius), height, facing }
    })
    :box(half_width, half_depth) => [-4, -2, 0, 2, 4].map(fifths => {
      across = (half_width - margin) * fifths / 5
      point = item.center.stepped(item.heading, half_depth, across: across)
      Spot { point, height, facing: item.heading }
    })
  }
}
