// What the player has chosen, or is holding. A drag changes the game only when it's let go, so one
// that's interrupted leaves nothing behind.
import ./compass { Heading, degrees_per_notch }
import ./food { Food }
import ./game
import ./item { Item }
import ./placing
import ./shapes { Vector }

// How far an item may shuffle aside to make room for a turn, in millimeters.
const elbow_room = 45

pub type Grip = body | knob
pub data Drag { pointer: Int, grip: Grip, pressed_at: Vector, start: Item }

// The player asks for `wanted`, and `landing` is the closest that the item can get to it. There's
// no `drag` if it's carried by the keys.
pub data Hold { drag: Drag?, wanted: Item, landing: Item, is_snapped: Bool = false }

pub var chosen: Food? = none
pub var hold: Hold? = none

pub live is_dragging = @hold?.drag is not none
pub live is_carrying = @hold is some(hold) and hold.drag is none

// Whether there's held food that has been moved or turned since it was lifted.
pub live has_moved = @hold is some(hold)
  and game.week.fridge.items.get(hold.wanted.food) is some(start)
  and (hold.wanted != start or hold.landing != start)

// Undo, or another tab, can change the game under the player's hand, and nothing is held while the
// door is closing. A plan that arrives only marks the day, and doesn't disturb it.
task drop_stale_hold {
  restart on game.week.fridge, game.week.nights, game.is_closing

  @hold = none
}

pub fn choose(food: Food?) {
  if @hold is none { @chosen = food }
}

fn chosen_item() -> Item? { game.week.fridge.items.get(try @chosen) }

pub fn grab(item: Item, grip: Grip, pointer: Int, pressed_at: Vector) {
  if @is_carrying {
    set_down()
  } else if @hold is none or is_dragged_by(pointer) {
    take_hold(item, Drag { pointer, grip, pressed_at, start: item })
  }
}

pub fn carry_or_set_down(item: Item) {
  if @hold is none {
    take_hold(item, none)
    bring_to(item)
  } else {
    set_down()
  }
}

pub fn stop_carrying() {
  if @is_carrying { set_down() }
}

fn take_hold(item: Item, dragged: Drag?) {
  if not game.can_move { return }
  @chosen = item.food
  @hold = Hold { drag: dragged, wanted: item, landing: item }
}

pub fn is_dragged_by(pointer: Int) -> Bool { @hold?.drag?.pointer == pointer }

pub fn drag(pointer: Int, to: Vector) {
  held = @hold else return
  dragged = held.drag else return
  if dragged.pointer != pointer { return }
  center = Vector.at(dragged.start.center)
  match dragged.grip {
    :body => bring_to(Item { ..held.wanted, center: (center + to - dragged.pressed_at).rounded() })
    :knob => {
      notch = ((to - center).angle() / F64(degrees_per_notch)).round().to_int_clamped()
      reach_for(Item { ..held.wanted, heading: compass.turned(0, notch) }, within: elbow_room)
    }
  }
}

fn reach_for(wanted: Item, within: Int = placing.usual_reach) {
  landing = placing.nearest(game.week.fridge, wanted, within: within)
  if edit @hold is some(hold) {
    hold.wanted = wanted
    hold.landing = landing else hold.landing
    hold.is_snapped = false
  }
}

// Only the landing snaps, so food that's brought past its outline gets its own angle back. A wall
// or other food can keep it near its outline when the hand isn't, and that counts too.
fn bring_to(wanted: Item) {
  reach_for(wanted)
  plan = game.plan else return
  fridge = game.week.fridge
  if edit @hold is some(hold) {
    hold.landing = plan.snapped(fridge, wanted) else plan.snapped(fridge, hold.landing) else return
    hold.is_snapped = true
  }
}

pub fn let_go(pointer: Int) {
  if is_dragged_by(pointer) { set_down() }
}

// Returns false if the tab had to catch up instead.
pub fn set_down() -> ignorable Bool {
  held = @hold else return true
  @hold = none
  game.place(held.landing)
}

pub fn put_back() { @hold = none }

pub fn turn(clockwise: Int) {
  if not game.can_move { return }
  if @hold is some(hold) {
    from = if hold.is_snapped { hold.landing } else { hold.wanted }
    return reach_for(Item { ..from, heading: compass.turned(from.heading, clockwise) })
  }

  item = chosen_item() else return

  // A box in a tight spot skips the angles at which it doesn't fit.
  for steps in 1..compass.notches {
    wanted = Item { ..item, heading: compass.turned(item.heading, clockwise * steps) }
    if placing.nearest(game.week.fridge, wanted, within: elbow_room) is some(found) {
      game.place(found)
      return
    }
  }
}

pub fn nudge(toward: Heading, stride: Int) {
  if not game.can_move { return }
  if @hold is some(hold) {
    moved = Item { ..hold.wanted, center: hold.wanted.center.stepped(toward, stride) }
    if @is_carrying { bring_to(placing.pulled_onto(placing.kitchen, moved)) }
    return
  }

  item = chosen_item() else return
  game.place(placing.nudged(game.week.fridge, item, toward, stride) else return)
}
