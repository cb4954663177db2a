// Asking for a plan, and the strip that says how it's going.
import worker
import widgets/dialog
import widgets/toasts
import ./evening
import ./game
import ./pressing { GameButton }
import ./preview
import ./score
import ./search { Search }
import ./week { Week }

// The rounds usually end well before this. On a slow device it cuts them short, so that the answer
// still comes within five seconds.
const patience = 4800ms

// The game that the latest plan was asked for.
var asked: Week? = none

// The search as its latest round left it. Its best plan is offered if time runs out. It's none
// until a round has run, and before that there's nothing to say of the shelf.
var searched: Search? = none

// This includes the question about food in the bags, behind which no plan should appear.
live is_too_late = game.week != @asked or evening.close_door.running

task cancel_stale_search {
  restart on @is_too_late

  if @is_too_late {
    show_me_how.stop()
    think.stop()
  }
}

pub action show_me_how() {
  skip if running

  // Setting food down would cancel a search that's under way, so that's asked first.
  if think.running or not pressing.settle_shelf() { return }
  if score.at_stake(game.week.fridge, game.week.today()) == 0 {
    toasts.show("Nothing needs moving.")
    return
  }

  week = copy game.week
  @asked = week
  if not week.is_helped() {
    is_sure = await dialog.confirm(
      "Count this week as helped?",
      detail: "A day on which a plan is shown counts as helped. You keep your points and stars, but a week with a helped day sets no best score.",
      accept: "Show me a plan",
      decline: "Keep trying",
    )
    if not is_sure { return }
  }

  think(week)
}

action think(take week: Week) {
  skip if running

  @searched = none
  could_search = await race(
    () => await run_rounds(week),
    () => {
      await sleep(patience)
      @searched is not none
    },
  )

  if @searched?.best is some(plan) {
    game.show_plan(week, plan)
  } else if could_search {
    toasts.show("I found nothing better.")
  } else {
    toasts.show("The search couldn't be loaded. Check your connection, and try again.")
  }
}

// Returns false if the worker couldn't be loaded.
fn run_rounds(take week: Week) -> Bool {
  var search = Search(week.fridge, week.today())
  while not search.is_done() {
    so_far = copy search
    search = await worker.run(() => so_far.after_round()) else return false
    @searched = search
  }

  true
}

fn do_it_for_me() {
  if pressing.settle_shelf() { game.follow_plan() }
}

fn hide_plan() {
  think.stop()
  game.hide_plan()
  Window.focus("show-me-how")
}

// It's there even when it's empty, so that a screen reader announces what it comes to say.
pub view PlanStrip(...div) {
  <div class="strip" class.sr-only={game.plan is none and not think.running} ...>
    <p role="status" id="plan">
      if think.running {
        <span class="spinner" aria-hidden="true"></span>
        "Thinking…"
      } else if game.plan is some(plan) {
        <span>
          <strong>"{preview.left_to_move.size.with_noun("item", "items")} left to move. "</strong>
          "Tonight will then cost {plan.cost} points."
        </span>
      }
    </p>
    if game.plan is not none {
      <GameButton disabled={preview.left_to_move.is_empty()} on.press={do_it_for_me()}>
        "Do it for me"
      </GameButton>
      <button on.click={hide_plan()}>"Hide the plan"</button>
    }
  </div>
}
