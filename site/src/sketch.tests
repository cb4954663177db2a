import random
import ./compass { Point }
import ./samples { at, jumble }
import ./night

test "a sketch charges each item what the night does, through any moves" (seed: u32, today: Day) {
  var fridge = jumble(seed, 25), rng = random.new(seed)
  _ = fridge.put(at(:pie, 125, 633, due: 3))
  var sketch = Sketch(fridge.items.values(), today)
  for _ in 0..8 {
    i = rng.below(fridge.items.size)
    before = sketch.item(i)
    center = before.center.moved(rng.between(-40, 40), rng.between(-40, 40))
    moved = Item { ..before, center, heading: rng.below(notches) }
    if not moved.is_supported() { continue }
    twin = copy sketch
    sketch.put(i, moved)
    expect (sketch.standing(i).overlap == 0.0) == fridge.has_room_for(moved)
    if not fridge.put(moved) { sketch.copy_item(i, twin) }
  }

  expect sketch.items() == fridge.items.values()
  for i, outcome in night.outcomes(fridge, today) {
    expect sketch.standing(i).cost == score.cost(outcome)
  }
}

test "things that only touch overlap, and a millimeter parts them" {
  (x, overlap) = each((173, 11.0), (183, 1.0), (184, 0.0))
  expect Sketch([at(:milk, 100, 100), at(:jam, x, 100)], 0).standing(1).overlap == overlap
}

test "a sketch counts the lines that a label lacks, and the things in a dinner's way" {
  sketch = Sketch([at(:cake, 300, 60, due: 0), at(:milk, 300, 200), at(:pesto, 380, 300)], 0)
  expect sketch.standing(0) == Standing { cost: 7, lines_short: 3, in_the_way: 2, overlap: 0.0 }
  expect sketch.standing(1) == Standing { cost: 0, lines_short: 0, in_the_way: 0, overlap: 0.0 }
}
