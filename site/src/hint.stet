// Suggests one good move. It tries a grid of places and looks no further ahead, so it can be
// stumped by a shelf that a person could still sort out.
import ./compass { Heading, Point, notches }
import ./food { Food }
import ./fridge { Fridge }
import ./item { Day, Item, shelf }
import ./lane
import ./placing
import ./score
import ./sight
import ./survey { Status }

const grid_step = 20

// An item in a place where the night would cost less, if there's one to be found.
pub fn suggest(fridge: Fridge, today: Day) -> Item? {
  claim if result is some(moved) {
    score.at_stake(fridge.after_putting(moved), today) < score.at_stake(fridge, today)
  }

  claim if result is some(moved) {
    fridge.items.get(moved.food) is some(item) and moved.age == item.age and moved.due == item.due
  }

  cost_now = score.at_stake(fridge, today)
  for item in suspects(survey.statuses(fridge, today)) {
    rest = survey.statuses(fridge.without(item.food), today)
    best = places_for(item, fridge)
        .min_by(tried => (cost_with(tried, rest, today), untidiness(tried, today)))
      else continue
    if score.at_stake(fridge.after_putting(best), today) < cost_now { return best }
  }

  none
}

// The items that are in trouble or cause it. Wide ones come first, while there's room for them.
fn suspects(statuses: [Status]) -> List<Item> {
  claim every item in result {
    any status in statuses { status.item == item }
  }

  culprits = statuses.filter(it => not it.is_fine()).flat_map(it => it.in_the_way + it.screens())
  statuses
    .filter(it => not it.is_fine() or culprits.has(it.item.food))
    .map(it => it.item)
    .sorted_by(item => -item.footprint().reach(item.heading))
}

fn places_for(item: Item, fridge: Fridge) -> List<Item> {
  claim every place in result {
    place == Item { ..item, center: place.center, heading: place.heading }
  }

  var centers: List<Point> = [item.center]
  for x in 0..=shelf.width() by grid_step {
    for y in 0..=shelf.depth() by grid_step { centers.push(Point { x, y }) }
  }

  var places = List<Item>()
  for center in centers {
    for heading in [facing_eye(center), compass.doorward] {
      place = placing.pulled_onto(shelf, Item { ..item, center, heading })
      if fridge.has_room_for(place) and not places.has(place) { places.push(place) }
    }
  }

  places
}

// The heading that points most nearly at the eye. It tries them all, which a hint has time for.
// The search doesn't, and has `annealing.roughly_facing_eye`.
fn facing_eye(center: Point) -> Heading {
  var best = compass.doorward
  for heading in 0..notches {
    if sight.eye.along(heading) - center.along(heading)
        > sight.eye.along(best) - center.along(best) {
      best = heading
    }
  }

  best
}

// What the food on the shelf costs once `added` joins the rest. This is much quicker than a new
// survey.
fn cost_with(added: Item, rest: [Status], today: Day) -> Int {
  shelved = rest.map(it => it.item).filter(it => it.is_shelved())
  is_due = added.is_due(today)
  is_stuck = is_due and not lane.is_clear(added, shelved)
  score.quick_price(added, is_due, sight.is_seen(added, shelved), is_stuck)
    + rest.sum(status => cost_beside(status, added))
}

fn cost_beside(status: Status, added: Item) -> Int {
  if not status.item.is_shelved() { return 0 }
  lines_left = status.lines.count(line => {
    line.ending == :reaches and sight.follow(line.spot, status.item.food, [added]) == :reaches
  })

  is_stuck = status.is_stuck() or (status.is_due and lane.is_in_way(added, status.item))
  score.quick_price(status.item, status.is_due, lines_left >= sight.lines_needed, is_stuck)
}

// Dinner belongs at the front and the rest at the back, with tall things off to the sides.
fn untidiness(item: Item, today: Day) -> Int {
  depth = if item.is_due(today) { -item.center.y } else { item.center.y }
  depth * 100 - (item.center.x - sight.eye.x).abs() * item.food.pack.height
}
