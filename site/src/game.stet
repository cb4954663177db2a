// The game that's being played. It's saved after every move.
import storage
import extra/undo
import ./item { Item }
import ./week { Week }

// Everyone starts with the same week, whose shelf shows each kind of trouble.
const first_seed = 1

var history = undo.History<Week>.new()

live saved = storage.slot("week", Week(:roommates, first_seed), on.outside_change: @history.clear())

pub live week = @saved.value
pub live can_undo = @history.can_undo()

pub fn place(item: Item) {
  var next = copy @week
  @history.change(edit next, it => it.move(item.food, item.center, item.heading))
  @saved.set(next)
}

pub fn undo_move() {
  var next = copy @week
  if @history.undo(edit next) { @saved.set(next) }
}
