// Short ways for tests to set a scene.
import ./compass { Heading, Point }
import ./food { Food }
import ./fridge { Fridge }
import ./item { Age, Day, Item }

pub fn at(
  food: Food,
  x: Int,
  y: Int,
  heading: Heading = 0,
  due: Day? = none,
  age: Age = 0,
) -> Item {
  Item { food, center: Point { x, y }, heading, due, age }
}

pub fn fridge_of(items: [Item]) -> Fridge {
  var fridge = Fridge()
  for item in items {
    if not fridge.put(item) { panic("there's no room for the {item.food.name}") }
  }

  fridge
}
