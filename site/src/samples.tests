// Short ways for tests to set a scene.
import random
import ./compass { Heading, Point }
import ./food { Food }
import ./fridge { Fridge }
import ./item { Age, Day, Item }

pub fn at(
  food: Food,
  x: Int,
  y: Int,
  heading: Heading = 0,
  due: Day? = none,
  age: Age = 0,
) -> Item {
  Item { food, center: Point { x, y }, heading, due, age }
}

pub fn fridge_of(items: [Item]) -> Fridge {
  var fridge = Fridge()
  for item in items {
    if not fridge.put(item) { panic("there's no room for the {item.food.name}") }
  }

  fridge
}

// A shelf with as much food as some random tries find room for, at any angle and of any age.
pub fn jumble(seed: u32, tries: Int) -> Fridge {
  var rng = random.new(seed), fridge = Fridge()
  for _ in 0..tries {
    food = Food.all[rng.below(Food.all.size)]
    twist = if rng.chance(0.5) { rng.below(24) } else { rng.between(-3, 3) }
    _ = fridge.put(
      at(
        food,
        rng.between(30, 570),
        rng.between(30, 310),
        heading: compass.turned(0, twist),
        due: Day.of(rng.below(9)),
        age: rng.below(3),
      )
    )
  }

  fridge
}

// Their lanes need over 690 mm of the shelf's 600. As they stand, they cost 14.
pub const six_dinners = [
  at(:soup, 65, 270, due: 0),
  at(:noodles, 190, 270, due: 0),
  at(:rice, 315, 270, due: 0),
  at(:paella, 440, 270, due: 0),
  at(:cake, 100, 60, heading: 12, due: 0),
  at(:pie, 400, 60, heading: 12, due: 0),
]

// The four tubs fill the shelf's width, so the cake is missed. No hint or plan betters it.
pub const five_dinners = [
  at(:lasagna, 74, 290, due: 0),
  at(:curry, 224, 290, due: 0),
  at(:tacos, 374, 290, due: 0),
  at(:chicken, 524, 290, due: 0),
  at(:cake, 300, 60, due: 0),
]

// It costs 2, since the milk faces the back wall.
pub const backward_milk = [at(:milk, 300, 100, heading: 12), at(:soup, 100, 270, due: 0)]
