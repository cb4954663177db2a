// The game that's being played. It's saved after every move.
import storage
import extra/undo
import ./item { Item }
import ./score
import ./shopping { Household }
import ./week { Week }

// Everyone starts with the same week, whose shelf shows each kind of trouble.
const first_seed = 278

// Nothing can be moved while the door is swinging shut.
pub var is_closing = false

var history = undo.History<Week>.new()

live saved = storage.slot("week", Week(:roommates, first_seed), on.outside_change: @history.clear())
live saved_scores = storage.slot("best", Map<Household, Int>())

pub live week = @saved.value
pub live points = score.after(@week.nights)
pub live best_scores = @saved_scores.value
pub live can_undo = @history.can_undo() and not @is_closing

pub fn start(household: Household, seed: u32) {
  @history.clear()
  @saved.set(Week(household, seed))
}

pub fn place(item: Item) {
  if @is_closing { return }
  var next = copy @week
  @history.change(edit next, it => it.move(item.food, item.center, item.heading))
  @saved.set(next)
}

pub fn undo_move() {
  var next = copy @week
  if @can_undo and @history.undo(edit next) { @saved.set(next) }
}

// Returns false if the game is no longer the one that the player closed the door on.
pub fn pass_night(take evening: Week) -> Bool {
  @is_closing = true
  await sleep(1500ms)
  @is_closing = false
  if @week != evening { return false }
  evening.close_door()
  @history.clear()
  @saved.set(evening)
  if evening.is_over() { record(evening.household, score.after(evening.nights)) }
  true
}

fn record(household: Household, earned: Int) {
  @saved_scores.change(best => best[household] = max(earned, best.get(household) else earned))
}
