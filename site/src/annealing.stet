// One try at a cheap packing. It makes random moves on a sketch, keeps those that help, and keeps
// fewer and fewer of those that don't. Its weights were tuned on full-house weekends.
import ./compass { Heading, Point }
import ./item { Day, Item, left_bag, right_bag, shelf }
import ./placing
import ./sight
import ./sketch { Sketch }

// What counts against a packing: each point that the night would cost, each line that a label
// lacks, each thing in a dinner's way, each item that has moved, and each millimeter of overlap by
// the end of the try. A bold try squeezes food past other food. A careful one never does, and goes
// mostly by points, so it gets somewhere even if there isn't room for everything.
pub table Manner | per_point: F64 | per_line: F64 | per_blocker: F64 | per_move: F64
    | per_overlap: F64 {
  gentle  | 1.0 | 1.0 | 4.0 | 1.5 | 0.3
  bold    | 0.4 | 1.0 | 4.0 | 0.0 | 0.06
  careful | 0.5 | 0.2 | 0.2 | 0.0 | 1000.0
}

// How much worse a move that's kept may typically be, at the start of a try and at its end.
const first_heat = 0.35
const last_heat = 0.15

// Park and Miller's generator. It's here so that a plan doesn't change when Stet's does.
type Dice { state: Int }

fn Dice.below(edit self, limit: Int) -> Int {
  @state = @state * 48_271 % 2_147_483_647
  @state % limit
}

fn Dice.around(edit self, spread: Int) -> Int { @below(2 * spread + 1) - spread }

// It's 1 on average, and now and then much more.
fn Dice.luck(edit self) -> F64 { -(F64(1 + @below(10_000)) / 10_000.0).ln() }

data Tally {
  cost: Int = 0,
  lines_short: Int = 0,
  in_the_way: Int = 0,
  moved: F64 = 0.0,
  overlap: F64 = 0.0,
}

fn Tally.of(sketch: Sketch, homes: [Item]) -> Tally {
  var tally = Tally {}
  for i, home in homes {
    standing = sketch.standing(i)
    tally.cost += standing.cost
    tally.moved += disturbance(sketch.item(i), home)
    tally.lines_short += standing.lines_short
    tally.in_the_way += standing.in_the_way
    tally.overlap += standing.overlap
  }

  tally
}

// A move counts as 1, and as a little more if it goes far or leaves the label askew.
fn disturbance(item: Item, home: Item) -> F64 {
  if item == home { return 0.0 }
  turn = compass.turned(item.heading, -roughly_facing_eye(item.center))
  distance = F64(item.center.squared_distance(home.center)).sqrt()
  1.0 + distance / 4000.0 + F64(min(turn, compass.notches - turn)) / 200.0
}

// Overlap counts for more and more, so that it's gone by the end.
fn Tally.badness(self, manner: Manner, progress: F64) -> F64 {
  manner.per_point * F64(@cost)
    + manner.per_line * F64(@lines_short)
    + manner.per_blocker * F64(@in_the_way)
    + manner.per_move * @moved
    + manner.per_overlap * @overlap * (0.2 + 0.8 * progress * progress)
}

pub data Try { manner: Manner, moves: Int, seed: u16 }
pub data Packing { items: List<Item>, cost: Int }

// The cheapest packing that it meets with no overlap, and of those the one that's least disturbed
// from `homes`. It sets out from `start`, which has the same food in the same order.
pub fn anneal(homes: [Item], start: [Item], today: Day, attempt: Try) -> Packing {
  manner = attempt.manner
  var dice = Dice { state: 7919 * (Int(attempt.seed) + 1) }
  var kept = Sketch(start, today), trial = copy kept
  var now = Tally.of(kept, homes), best = copy now, items = kept.items()
  for step in 0..attempt.moves {
    progress = F64(step) / F64(attempt.moves)
    changed = make_move(edit trial, homes, edit dice)
    next = Tally.of(trial, homes)
    allowance = (first_heat + (last_heat - first_heat) * progress) * dice.luck()
    if next.badness(manner, progress) > now.badness(manner, progress) + allowance {
      for i in changed { trial.copy_item(i, kept) }
      continue
    }

    for i in changed { kept.copy_item(i, trial) }
    now = next
    if now.overlap == 0.0 and (now.cost, now.moved) < (best.cost, best.moved) {
      best = now
      items = kept.items()
    }
  }

  Packing { items, cost: best.cost }
}

// Swaps two items or moves one, and says which. Those in trouble get a second chance to be picked.
fn make_move(edit sketch: Sketch, homes: [Item], edit dice: Dice) -> [Int; 2] {
  var i = dice.below(homes.size)
  standing = sketch.standing(i)
  if standing.cost == 0 and standing.overlap == 0.0 { i = dice.below(homes.size) }
  j = if dice.below(10) < 3 { dice.below(homes.size) } else { i }
  (one, other) = (copy sketch.item(i), copy sketch.item(j))
  if i == j {
    sketch.put(i, shifted(one, homes[i], edit dice))
  } else {
    sketch.put(i, shelved_at(one, other.center, edit dice))
    sketch.put(j, shelved_at(other, one.center, edit dice))
  }

  [i, j]
}

fn shifted(item: Item, home: Item, edit dice: Dice) -> Item {
  anywhere = Point { x: dice.below(shelf.width()), y: dice.below(shelf.depth()) }
  spread = if dice.below(2) == 0 { 20 } else { 120 }
  near = item.center.moved(dice.around(spread), dice.around(spread))
  match dice.below(40) {
    0 => {
      bag = if anywhere.x < sight.eye.x { left_bag } else { right_bag }
      placing.pulled_onto(bag, Item { ..item, center: anywhere, heading: compass.leftward })
    }
    1..=2 => home
    3 => shelved_at(item, home.center, edit dice)
    4..=6 => shelved_at(item, anywhere, edit dice)
    7..=10 => shelved_at(item, near, edit dice)
    11..=20 => {
      heading = compass.turned(item.heading, dice.around(2))
      placing.pulled_onto(shelf, Item { ..item, center: near, heading })
    }
    else => placing.pulled_onto(shelf, Item { ..item, center: near })
  }
}

// It faces the door, or the eye, or somewhere not too far from that.
fn shelved_at(item: Item, center: Point, edit dice: Dice) -> Item {
  heading = match dice.below(3) {
    0 => compass.doorward
    1 => roughly_facing_eye(center)
    else => compass.turned(roughly_facing_eye(center), dice.around(4))
  }

  placing.pulled_onto(shelf, Item { ..item, center, heading })
}

// The search asks this of each moved item at every step, so it estimates what `hint.facing_eye`
// finds by trying every heading. The two often differ by a notch, so sharing either would change
// hints or plans. There are about four notches in a radian.
fn roughly_facing_eye(center: Point) -> Heading {
  compass.turned(0, 4 * (center.x - sight.eye.x) / (sight.eye.y - min(center.y, shelf.depth())))
}
