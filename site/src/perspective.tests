import ./food { Food }
import ./samples { at, jumble }
import ./week { Week }

fn covers(outline: [Vector], point: Vector) -> Bool {
  crossings = shapes.edges(outline).count(edge => {
    (from, to) = (edge.from, edge.to)
    (from.y > point.y) != (to.y > point.y)
      and point.x < from.x + (to.x - from.x) * (point.y - from.y) / (to.y - from.y)
  })

  crossings % 2 == 1
}

fn is_painted_over(point: Vector, later: [Item]) -> Bool {
  later.any(item => {
    height = item.food.pack.height
    covers(wall(near_side(item), 0, height), point)
      or covers(level(shapes.rim(item), height), point)
  })
}

test "things shrink toward eye level with distance" {
  expect project(Vector { x: 0, y: 340 }, 0) == Vector { x: -300, y: 135 }
  expect project(Vector { x: 500, y: 40 }, 35) == Vector { x: 100, y: 50 }
}

test "a label that faces the back wall isn't drawn" {
  food = each(Food.jam, Food.milk)
  expect near_label(at(food, 300, 100, heading: 12)).is_empty()
  expect not near_label(at(food, 300, 100, heading: 23)).is_empty()
}

// The rules round each spot to a millimeter, so the two need only agree somewhere that close.
fn expect_picture_to_match_lines(shelved: [Item]) {
  items = back_to_front(shelved)
  offsets = [-1.0, 0.0, 1.0].flat_map(x => [-1.0, 0.0, 1.0].map(y => Vector { x, y }))
  for i, item in items {
    for line in sight.lines(item, items) {
      if line.ending == :turned_away { continue }
      point = project(Vector.at(line.spot.point), line.spot.height)
      label = wall(near_label(item), 0, item.food.pack.height)
      expect offsets.any(offset => covers(label, point + offset))

      // Beyond the item's own outline, what blocks the line shows whichever was painted first.
      screens = items.filter(it => line.ending is :blocked(food, _) and it.food == food)
      expect offsets.any(offset => {
        near = point + offset
        is_covered = is_painted_over(near, items[i + 1..])
          or (is_painted_over(near, screens) and not is_painted_over(near, [item]))
        is_covered == (line.ending != :reaches)
      })
    }
  }
}

test "the picture covers a spot just when the rules say that its line is blocked" (seed: u32) {
  expect_picture_to_match_lines(Week(:family, seed).fridge.shelved())
}

test "the picture matches the lines on a crammed shelf too" (seed: u32) {
  expect_picture_to_match_lines(jumble(seed, 400).shelved())
}

test "the picture matches a line that's blocked just where two outlines meet" {
  (cream, lemonade) = (at(:cream, 64, 165), at(:lemonade, 54, 281))
  expect (span_of(lemonade).right - span_of(cream).left).abs() < 0.5
  expect sight.lines(cream, [lemonade])[0].ending is :blocked(:lemonade, _)
  expect_picture_to_match_lines([lemonade, cream])
  expect_picture_to_match_lines(jumble(514829076, 400).shelved())
}
