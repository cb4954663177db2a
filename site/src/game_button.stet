// A button that changes the game. Use it for each one that does.
import ./game

// A click comes only as a press ends, and by then the tab may have caught up with a game that the
// player didn't press on. The press itself can cause that, by taking the focus from carried food.
pub view GameButton(children: view(), on.press, ...button) {
  var catch_ups_before: Int? = none

  // Space clicks when it's let go, and Enter at once.
  fn key_down(key: Str) {
    @catch_ups_before = if key == " " { game.catch_ups } else { none }
  }

  // Voice control can click with no press before it.
  fn click() {
    before = @catch_ups_before.take() else game.catch_ups
    if before == game.catch_ups { on.press() }
  }

  <button
    on.pointerdown={@catch_ups_before = game.catch_ups}
    on.keydown={if not event.repeat { key_down(event.key) }}
    on.click={click()}
    ...
  >
    children()
  </button>
}
