import ./samples { at, fridge_of }

test "food can't be put on other food, but can move over its own old place" {
  var fridge = fridge_of([at(:milk, 100, 100)])
  expect not fridge.put(at(:jam, 183, 100))
  expect fridge.put(at(:jam, 184, 100))
  expect fridge.put(at(:jam, 190, 100))
  expect fridge.shelved() == [at(:milk, 100, 100), at(:jam, 190, 100)]
}

test "food has to stand wholly on the shelf or in a bag" {
  fridge = Fridge()
  expect fridge.has_room_for(at(:lasagna, 72, 292))
  expect not fridge.has_room_for(at(:lasagna, 71, 292))
  expect not fridge.has_room_for(at(:lasagna, 72, 293))
  expect not fridge.has_room_for(at(:lasagna, 72, 292, heading: 1))
  expect not fridge.has_room_for(at(:lasagna, 300, 450))
  expect fridge_of([at(:jam, 100, 640), at(:milk, 100, 100)]).bagged() == [at(:jam, 100, 640)]
}

test "a saved fridge reads back, unless it was changed so that its food overlaps" {
  fridge = fridge_of([at(:milk, 100, 100), at(:jam, 333, 100)])
  saved = json.encode(fridge)
  expect json.try_decode<Fridge>(saved) == fridge
  expect json.try_decode<Fridge>(saved.replace("333", "111")) is none
}
