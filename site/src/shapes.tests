import ./samples { at }

// The butter is 50 mm tall and the eye 135, so its far edge, 510 mm away, casts a shadow to 810 mm.
test "a shadow runs from an item's near side to where the shelf shows again" {
  depths = shadow(at(:butter, 300, 160)).map(point => point.rounded().y)
  expect depths.max() == 190 and depths.min() == 640 - 810
}
