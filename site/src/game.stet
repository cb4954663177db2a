// The game that's being played. It's saved after every move.
import storage
import extra/undo
import widgets/toasts
import ./fridge { Fridge }
import ./item { Item }
import ./plan { Plan }
import ./score
import ./shopping { Household }
import ./week { Week }

// Everyone starts with the same week, whose shelf shows each kind of trouble.
const first_seed = 278

// Whether the door is swinging shut.
pub var is_closing = false

// Only the shelf goes back, so Undo can't take back that a day was helped.
var history = undo.History<Fridge>.new()

// The plan that's showing. It isn't saved.
pub var plan: Plan? = none

tested claim if @plan is some(shown) {
  shown.today == @week.today() and @week.helped.has(shown.today)
}

// How often this tab has taken in another's game.
pub var catch_ups = 0

live saved = storage.slot("week", Week(:roommates, first_seed), on.outside_change: catch_up())
live saved_scores = storage.slot("best", Map<Household, Int>())

pub live week = @saved.value
pub live points = score.after(@week.nights)
pub live best_scores = @saved_scores.value

// The moves below leave it to their callers to ask this, as pressing.stet explains.
pub live can_move = not @is_closing and not @week.is_over()
pub live can_undo = @can_move and @history.can_undo()

// Neither the steps to undo nor the plan fit a game that has moved on.
fn forget_day() {
  @history.clear()
  @plan = none
}

fn catch_up() {
  forget_day()
  @catch_ups += 1
}

// Saves `next` in place of the game that the player saw. A tab that slept may have missed newer
// saves, and then this only catches up with them, and returns false.
fn save(take seen: Week, take next: Week) -> Bool {
  is_current = @saved.change(newest => {
    if newest != seen { return false }
    newest = copy next
    true
  })

  if not is_current {
    catch_up()
    toasts.show("The game has moved on in another tab, so here it is as it stands.")
  }

  is_current
}

pub fn start(household: Household, seed: u32) {
  forget_day()
  _ = save(@week, Week(household, seed))
}

// For a press that has no change to save, but on which a tab that slept should still catch up.
pub fn catch_up_if_behind() { _ = save(@week, @week) }

// Returns false if the tab had to catch up instead.
pub fn place(item: Item) -> ignorable Bool {
  var next = copy @week
  next.move(item.food, item.center, item.heading)
  save_step(next)
}

pub fn face_door() {
  var next = copy @week
  turned = next.face_door()
  if not save_step(next) { return }
  toasts.show(
    if turned == 0 { "Nothing turned." } else { "Turned {turned.with_noun("item", "items")}." }
  )
}

fn save_step(take next: Week) -> ignorable Bool {
  if next != @week { @history.record(@week.fridge) }
  save(@week, next)
}

pub fn undo_move() {
  var next = copy @week, earlier = copy @week.fridge
  if not @can_undo or not @history.undo(edit earlier) { return }
  next.repack(earlier)
  _ = save(@week, next)
}

// Marks the day as helped, and then shows a plan that was found for the game `asked`.
pub fn show_plan(asked: Week, found: Plan) {
  if @week != asked or @is_closing { return }
  var next = copy asked
  next.mark_helped()
  if not save(asked, next) { return }

  // A reload would lose a first mark that isn't in storage, and the week could set a best score.
  if @saved.has_failed and not asked.is_helped() {
    @saved.set(asked)
    toasts.show("A plan can't be shown until the game can be saved.")
    return
  }

  @plan = found
}

pub fn hide_plan() { @plan = none }

pub fn follow_plan() {
  if @plan is some(shown) { save_step(shown.carried_out(@week)) }
}

// Returns false if the game is no longer the one that the player closed the door on.
pub fn pass_night(take evening: Week) -> Bool {
  @is_closing = true
  hide_plan()
  await sleep(1500ms)
  @is_closing = false
  if @week != evening { return false }
  var morning = copy evening
  morning.close_door()
  if not save(evening, morning) { return false }
  @history.clear()
  if morning.is_over() and not morning.is_helped() { record(morning) }
  true
}

pub fn record(finished: Week) {
  (household, earned) = (finished.household, score.after(finished.nights))
  @saved_scores.change(best => best[household] = max(earned, best.get(household) else earned))
}
