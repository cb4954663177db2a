// What the player has chosen, or is holding. A drag changes the game only when it's let go, so one
// that's interrupted leaves nothing behind.
import widgets/toasts
import ./compass { Heading, degrees_per_notch }
import ./food { Food }
import ./game
import ./hint
import ./item { Item }
import ./placing
import ./shapes { Vector }
import ./survey
import ./week { Week }

// How far an item may shuffle aside to make room for a turn, in millimeters.
const elbow_room = 45

pub type Grip = body | knob

// The pointer asks for `wanted`, and `landing` is the closest that the item can get to it.
pub data Hold {
  pointer: Int,
  grip: Grip,
  pressed_at: Vector,
  start: Item,
  wanted: Item,
  landing: Item,
}

pub var chosen: Food? = none
pub var hold: Hold? = none

// The game as it would be if the player let go now.
pub live preview = previewed(game.week, @hold)
pub live statuses = survey.statuses(@preview.fridge, @preview.today())
pub live chosen_status = @statuses.first_where(status => status.item.food == @chosen)

fn previewed(take week: Week, held: Hold?) -> Week {
  if held?.landing is some(item) { week.move(item.food, item.center, item.heading) }
  week
}

// Undo, or another tab, can change the game under the player's hand.
task drop_stale_hold {
  restart on game.week

  @hold = none
}

pub fn choose(food: Food?) {
  if @hold is none { @chosen = food }
}

pub fn grab(item: Item, grip: Grip, pointer: Int, pressed_at: Vector) {
  if game.is_closing or game.week.is_over() { return }
  if @hold is some(hold) and hold.pointer != pointer { return }
  @chosen = item.food
  @hold = Hold { pointer, grip, pressed_at, start: item, wanted: item, landing: item }
}

pub fn drag(pointer: Int, to: Vector) {
  held = @hold else return
  if held.pointer != pointer { return }
  center = Vector.at(held.start.center)
  match held.grip {
    :body => reach_for(Item { ..held.wanted, center: (center + to - held.pressed_at).rounded() })
    :knob => {
      notch = ((to - center).angle() / F64(degrees_per_notch)).round().to_int_clamped()
      reach_for(Item { ..held.wanted, heading: compass.turned(0, notch) }, within: elbow_room)
    }
  }
}

fn reach_for(wanted: Item, within: Int = 150) {
  landing = placing.nearest(game.week.fridge, wanted, within: within)
  if edit @hold is some(hold) {
    hold.wanted = wanted
    hold.landing = landing else hold.landing
  }
}

pub fn let_go(pointer: Int) {
  if @hold?.pointer == pointer { set_down() }
}

// Makes the game what the page is showing. Call it before anything that judges the shelf.
pub fn set_down() {
  held = @hold else return
  @hold = none
  game.place(held.landing)
}

pub fn put_back() { @hold = none }

pub fn turn(clockwise: Int) {
  if @hold is some(hold) {
    return reach_for(Item {
      ..hold.wanted,
      heading: compass.turned(hold.wanted.heading, clockwise),
    })
  }

  item = @chosen_status?.item else return

  // A box in a tight spot skips the angles at which it doesn't fit.
  for steps in 1..compass.notches {
    wanted = Item { ..item, heading: compass.turned(item.heading, clockwise * steps) }
    if placing.nearest(game.week.fridge, wanted, within: elbow_room) is some(found) {
      return game.place(found)
    }
  }
}

pub fn nudge(toward: Heading, stride: Int) {
  if @hold is not none { return }
  item = @chosen_status?.item else return
  game.place(placing.nudged(game.week.fridge, item, toward, stride) else return)
}

pub fn take_hint() {
  if game.is_closing { return }
  set_down()
  if hint.suggest(game.week.fridge, game.week.today()) is some(moved) {
    @chosen = moved.food
    game.place(moved)
  } else {
    toasts.show("I'm stumped. Try moving a few things to the bags, and repacking.")
  }
}
