import ./samples { at, backward_milk, fridge_of }

const soup = backward_milk[1]

test "a plan keeps the moves that help, and drops the rest" {
  asked = fridge_of(backward_milk)
  plan = Plan.of(asked, 0, [at(:soup, 500, 270), at(:milk, 300, 120)]) else panic("it's free")
  expect plan.cost == 0 and plan.packed.items.values() == [at(:milk, 300, 120), soup]
  expect plan.left_to_move(asked) == [at(:milk, 300, 120)]
  expect plan.left_to_move(plan.packed).is_empty()
  expect plan.left_to_move(fridge_of([at(:milk, 300, 120, heading: 1), soup])).size == 1
}

// The soup is tried first, while the juice is still on its place.
test "an item stays put if another's staying put makes room for it" {
  asked = fridge_of(backward_milk + [at(:juice, 500, 100)])
  proposed = [at(:milk, 300, 100), at(:soup, 500, 270), at(:juice, 100, 270)]
  expect Plan.of(asked, 0, proposed)?.left_to_move(asked) == [at(:milk, 300, 100)]
}

test "a proposal can't shave food, change its night or add more" {
  asked = fridge_of([at(:milk, 300, 100, heading: 12, due: 3, age: 2)])
  plan = Plan.of(asked, 0, [at(:milk, 300, 100, due: 0), at(:jam, 50, 50)]) else panic("it's free")
  expect plan.packed.items.values() == [at(:milk, 300, 100, due: 3, age: 2)]
}

test "there's no plan that overlaps, overhangs, leaves food out or saves nothing" {
  proposed: List<Item> = each(
    [at(:milk, 150, 270), soup],
    [at(:milk, 300, 33), soup],
    [at(:milk, 300, 100)],
    [at(:milk, 400, 100, heading: 12), soup],
  )
  expect Plan.of(fridge_of(backward_milk), 0, proposed) is none
}

test "food snaps from 15 mm away and no further, and only if there's room" {
  asked = fridge_of(backward_milk)
  plan = Plan.of(asked, 0, [at(:milk, 500, 100), soup]) else panic("it's free")
  expect plan.snapped(asked, at(:milk, 509, 112, heading: 12)) == at(:milk, 500, 100)
  expect plan.snapped(asked, at(:milk, 515, 101, heading: 12)) is none
  expect plan.snapped(asked, at(:soup, 500, 100)) is none
  expect plan.snapped(asked.after_putting(at(:soup, 500, 190)), at(:milk, 510, 100)) is none
}
