import ./food { Food }
import ./samples { at, fridge_of }

test "food lands where it's dropped if there's room" {
  expect nearest(Fridge(), at(:jam, 123, 45)) == at(:jam, 123, 45)
}

test "food that's dropped off an edge lands on the closest surface" {
  expect nearest(Fridge(), at(:jam, -500, -500)) == at(:jam, 39, 39)
  expect nearest(Fridge(), at(:jam, 100, 430)) == at(:jam, 100, 301)
  expect nearest(Fridge(), at(:jam, 100, 450)) == at(:jam, 100, 579)
}

test "food that's dropped on other food lands beside it, or nowhere" {
  fridge = fridge_of([at(:milk, 300, 100)])
  expect nearest(fridge, at(:jam, 360, 100)) == at(:jam, 384, 100)
  expect nearest(fridge, at(:jam, 360, 100), within: 20) is none
}

test "a nudge goes a stride, stops at a neighbor, and then hops over it" {
  fridge = fridge_of([at(:milk, 300, 100)])
  expect nudged(fridge, at(:jam, 200, 100), compass.rightward, 10) == at(:jam, 210, 100)
  expect nudged(fridge, at(:jam, 210, 100), compass.rightward, 10) == at(:jam, 216, 100)
  expect nudged(fridge, at(:jam, 216, 100), compass.rightward, 10) == at(:jam, 384, 100)
}

test "a nudge crosses from a bag to the shelf, but not through a wall" {
  expect nudged(Fridge(), at(:jam, 100, 579), compass.backward, 10) == at(:jam, 100, 301)
  expect nudged(Fridge(), at(:jam, 100, 39), compass.backward, 10) is none
}

test "anything fits in a bag, whichever way it's turned" {
  for food in Food.all {
    for heading in 0..24 {
      expect nearest(Fridge(), at(food, 100, 640, heading: heading))?.is_shelved() == false
    }
  }
}
