// Whether a press may go on to change the game. The rule has two parts.
//
// A press is meant for the game that was showing when it began, so it stops once the tab has caught
// up with another's. Draw each button that changes the game as a `GameButton`, which sees to that.
// The keys all pass through `key_may_go_on`.
//
// Nothing moves while the door is closing, or once the week is over. A press that acts on the whole
// shelf begins with `settle_shelf`, which sees to that and to the held food. One that acts on the
// chosen or held item, or takes back a move, sets nothing down, and asks only for `game.can_move`.
import ./game
import ./hand

type Press { catch_ups_before: Int }

fn Press.new() -> Press { Press { catch_ups_before: game.catch_ups } }
fn Press.is_current(self) -> Bool { @catch_ups_before == game.catch_ups }

// A click comes only as a press ends, and by then the tab may have caught up with a game that the
// player didn't press on. The press itself can cause that, by taking the focus from carried food.
pub view GameButton(children: view(), on.press, ...button) {
  var press: Press? = none

  // Space clicks when it's let go, and Enter at once.
  fn key_down(key: Str) {
    @press = if key == " " { Press() } else { none }
  }

  // Voice control can click with no press before it.
  fn click() {
    ended = @press.take() else Press()
    if ended.is_current() { on.press() }
  }

  <button
    on.pointerdown={@press = Press()}
    on.keydown={if not event.repeat { key_down(event.key) }}
    on.click={click()}
    ...
  >
    children()
  </button>
}

var key_press = Press { catch_ups_before: 0 }

// A key that's held down is one press, however often it repeats.
pub fn key_may_go_on(event: KeyEvent) -> Bool {
  if not event.repeat { @key_press = Press() }
  @key_press.is_current()
}

// Sets down any held food, so that the game is what the page is showing. Go no further if it
// returns false: either nothing may move, or the tab had to catch up instead.
pub fn settle_shelf() -> Bool { game.can_move and hand.set_down() }
