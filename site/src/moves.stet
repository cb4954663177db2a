// The moves that the page makes for the player: "Face the door", Hint and Undo.
import widgets/toasts
import ./game
import ./hand
import ./hint
import ./pressing

pub fn face_door() {
  if pressing.settle_shelf() { game.face_door() }
}

pub fn take_hint() {
  if not pressing.settle_shelf() { return }
  if hint.suggest(game.week.fridge, game.week.today()) is some(moved) {
    hand.choose(moved.food)
    game.place(moved)
  } else {
    toasts.show("I'm stumped. Try \"Show me how\", which repacks the whole shelf.")
  }
}

pub live can_undo = hand.has_moved or game.can_undo

// Held food that has been moved is the latest move.
pub fn undo() {
  if not hand.has_moved { return game.undo_move() }
  hand.put_back()
  game.catch_up_if_behind()
}
