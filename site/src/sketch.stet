// A shelf that's quick to judge again after one item has moved, for the search to try moves on. It
// works out the rules' geometry in floats, and remembers what each item does to each other one.
// Nothing is proved of it, so the real rules check whatever is found here.
import ./compass { notches, unit }
import ./food { Food }
import ./item { Day, Item }
import ./label
import ./lane
import ./score
import ./sight

// Every footprint is the same on opposite sides, so half of the headings describe it.
const axes = notches / 2

data Pair { x: F64, y: F64 }

const directions = List.filled_by(axes, axis => {
  toward = compass.direction(axis)
  Pair { x: F64(toward.x), y: F64(toward.y) }
})

const eye = Pair { x: F64(sight.eye.x), y: F64(sight.eye.y) }

fn squared(x: F64, y: F64) -> F64 { x * x + y * y }

// An item, with what the rules ask about it worked out once.
data Body {
  item: Item,
  is_shelved: Bool,
  is_due: Bool,
  center: Pair,
  // In thousandths of a millimeter, along each axis.
  reaches: [F64; axes],
  // The whole rim lies between these two distances from the center, in millimeters.
  core: F64,
  radius: F64,
  height: F64,
  // The first `spot_count` are those that face the eye. A list here would be allocated at each
  // move.
  spots: [Pair; 5],
  spot_count: Int,
}

fn Body.of(item: Item, today: Day) -> Body {
  patch = item.footprint()
  var reaches = [0.0; axes], nearest = patch.reach(0), furthest = 0
  for axis in 0..axes {
    reach = patch.reach(axis)
    reaches[axis] = F64(reach)
    nearest = min(nearest, reach)
    furthest = max(furthest, reach)
  }

  var spots = [eye; 5], spot_count = 0
  for spot in label.spots(item) {
    if not sight.faces_eye(spot) { continue }
    spots[spot_count] = Pair { x: F64(spot.point.x), y: F64(spot.point.y) }
    spot_count += 1
  }

  Body {
    item,
    is_shelved: item.is_shelved(),
    is_due: item.is_due(today),
    center: Pair { x: F64(item.center.x), y: F64(item.center.y) },
    reaches,
    // The directions are rounded, and a corner between two of them sticks out by under 1%.
    core: 0.99 * F64(nearest) / F64(unit),
    radius: 1.02 * F64(furthest) / F64(unit),
    height: F64(item.food.pack.height),
    spots,
    spot_count,
  }
}

// How far two bodies would have to be pulled apart, in millimeters. It's 0 just when they are
// apart.
fn Body.overlap(self, other: Body) -> F64 {
  (x, y) = (@center.x - other.center.x, @center.y - other.center.y)
  around = @radius + other.radius
  if squared(x, y) > around * around { return 0.0 }
  var least = around * F64(unit)
  for axis, toward in directions {
    depth = @reaches[axis] + other.reaches[axis] - (x * toward.x + y * toward.y).abs()
    if depth < 0.0 { return 0.0 }
    least = min(least, depth)
  }

  1.0 + least / F64(unit)
}

// Whether a straight trip meets this body, from the fraction `after` of the way on. What makes the
// trip is a point, or else something with the given reaches.
fn Body.is_met(self, start: Pair, end: Pair, after: F64, mover: [F64]) -> Bool {
  var from = after, to = 1.0
  for axis, toward in directions {
    reach = @reaches[axis] + mover[axis]
    offset = (@center.x - start.x) * toward.x + (@center.y - start.y) * toward.y
    speed = (end.x - start.x) * toward.x + (end.y - start.y) * toward.y
    if speed == 0.0 {
      if offset.abs() > reach { return false }
    } else {
      ahead = if speed > 0.0 { reach } else { -reach }
      from = max(from, (offset - ahead) / speed)
      to = min(to, (offset + ahead) / speed)
      if from > to { return false }
    }
  }

  true
}

const no_reach = List.filled(axes, 0.0)

// The lines to the other's label that this one blocks, with a bit for each.
fn Body.screens(self, other: Body) -> u8 {
  label_height = other.height / 2.0
  if @height < label_height or @center.y + @radius < other.center.y - other.radius { return 0 }

  // Most pairs lie in quite different directions from the eye.
  (x, y) = (@center.x - eye.x, @center.y - eye.y)
  (other_x, other_y) = (other.center.x - eye.x, other.center.y - eye.y)
  (aside, around) = (x * other_y - y * other_x, @radius + other.radius + 1.0)
  if aside * aside > around * around * squared(other_x, other_y) { return 0 }

  // Every line runs downhill, so it passes over this body for the first part of its way.
  after = max(0.0, (F64(sight.eye_height) - @height) / (F64(sight.eye_height) - label_height))
  var blocked: u8 = 0
  for i in 0..other.spot_count {
    spot = other.spots[i]
    (line_x, line_y) = (spot.x - eye.x, spot.y - eye.y)
    closest = min(1.0, max(after, (x * line_x + y * line_y) / squared(line_x, line_y)))
    miss = squared(x - closest * line_x, y - closest * line_y)
    if miss > @radius * @radius { continue }
    if miss < @core * @core or @is_met(eye, spot, after, no_reach) { blocked |= 1 << i }
  }

  blocked
}

fn Body.is_in_way_of(self, dinner: Body) -> Bool {
  if (@center.x - dinner.center.x).abs() > @radius + dinner.radius { return false }
  exit = Pair { x: dinner.center.x, y: F64(lane.exit(dinner.item).y) }
  @is_met(dinner.center, exit, 0.0, dinner.reaches)
}

// What one item does to another has a bit for each line that it blocks, and one more for the lane.
const lane_bit = 5

fn Body.harm_to(self, victim: Body) -> u8 {
  if not @is_shelved or not victim.is_shelved { return 0 }
  @screens(victim) | (u8(victim.is_due and @is_in_way_of(victim)) << lane_bit)
}

// There's at most one of each food. Knowing this limit makes indexes much quicker in a browser.
const capacity = Food.all.size

pub type Slot = Int where 0 <= it < capacity

fn cell(victim: Slot, culprit: Slot) -> u16 { u16(victim * capacity + culprit) }

pub type Sketch { today: Day, bodies: List<Frozen<Body>>, harms: List<u8>, overlaps: List<F64> }

pub fn Sketch.new(items: [Item], today: Day) -> Sketch {
  var sketch = Sketch {
    today,
    bodies: items.map(it => Frozen.of(Body.of(it, today))),
    harms: List.filled(capacity * capacity, u8(0)),
    overlaps: List.filled(capacity * capacity, 0.0),
  }

  for i, item in items { sketch.put(i, item) }
  sketch
}

pub fn Sketch.item(self, i: Slot) -> Item { @bodies[i].item }
pub fn Sketch.items(self) -> List<Item> { @bodies.map(body => body.item) }

// Moves an item, whether or not there's room.
pub fn Sketch.put(edit self, i: Slot, item: Item) {
  body = Body.of(item, @today)
  for j, other in @bodies {
    if j == i { continue }
    overlap = body.overlap(other)
    @overlaps[cell(i, j)] = overlap
    @overlaps[cell(j, i)] = overlap
    @harms[cell(i, j)] = other.harm_to(body)
    @harms[cell(j, i)] = body.harm_to(other)
  }

  @bodies[i] = Frozen.of(body)
}

// Makes one item as it is in a twin of this sketch, which is much quicker than putting it there.
// Call it for each item in which the two differ.
pub fn Sketch.copy_item(edit self, i: Slot, twin: Sketch) {
  for j in 0..@bodies.size {
    @overlaps[cell(i, j)] = twin.overlaps[cell(i, j)]
    @overlaps[cell(j, i)] = twin.overlaps[cell(j, i)]
    @harms[cell(i, j)] = twin.harms[cell(i, j)]
    @harms[cell(j, i)] = twin.harms[cell(j, i)]
  }

  @bodies[i] = twin.bodies[i]
}

// How one item stands. Apart from `cost`, these tell the search how near it is to doing better.
pub data Standing { cost: Int, lines_short: Int, in_the_way: Int, overlap: F64 }

pub fn Sketch.standing(self, i: Slot) -> Standing {
  var harmed: u8 = 0, in_the_way: u8 = 0, overlap = 0.0
  for j in 0..@bodies.size {
    harm = @harms[cell(i, j)]
    harmed |= harm
    in_the_way += harm >> lane_bit
    overlap += @overlaps[cell(i, j)]
  }

  screened = harmed & ((1 << lane_bit) - 1)
  body = @bodies[i]
  lines = if body.is_shelved { body.spot_count - screened.count_ones() } else { 0 }
  lines_short = max(0, sight.lines_needed - lines)
  cost = if body.is_shelved {
    score.quick_price(body.item, body.is_due, lines_short == 0, in_the_way > 0)
  } else {
    score.loss_cost + if body.is_due { score.missed_dinner_cost } else { 0 }
  }

  Standing { cost, lines_short, in_the_way, overlap }
}
