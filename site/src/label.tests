import ./food { Food }
import ./samples { at }
import ./shapes { Vector }

test "a carton's spots are along its front, and a jar's go round it" {
  expect spots(at(:milk, 300, 100)).map(it => (it.point.x, it.point.y, it.height, it.facing)) == [
    (271, 134, 100, 0), (286, 134, 100, 0), (300, 134, 100, 0), (314, 134, 100, 0),
    (329, 134, 100, 0),
  ]
  expect spots(at(:jam, 300, 100, heading: 6)).map(it => (it.point.x, it.point.y, it.facing))
    == [(272, 72, 9), (262, 90, 7), (261, 100, 6), (262, 110, 5), (272, 128, 3)]
}

// A box's spot is cut to a whole millimeter across the label, and then rounded to the grid.
test "the spots are spread across the label that's drawn, whichever way it's turned" {
  for food in Food.all {
    for heading in 0..notches {
      item = at(food, 300, 170, heading: heading)
      strip = shapes.label_strip(item)
      drawn = if food.pack.outline is :round(radius) {
        [45.0, 15.0, 0.0, -15.0, -45.0].map(angle => {
          middle = strip[strip.size / 2] - Vector.at(item.center)
          Vector.at(item.center) + Vector.toward(middle.angle() + angle) * F64(radius)
        })
      } else {
        [0.1, 0.3, 0.5, 0.7, 0.9].map(part => strip[0] + (strip[1] - strip[0]) * part)
      }

      for i, spot in spots(item) { expect (Vector.at(spot.point) - drawn[i]).length() < 1.5 }
    }
  }
}
