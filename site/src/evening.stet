// Closing the door, and the report that's waiting in the morning.
import widgets/dialog
import ./calendar { Mark }
import ./game
import ./hand
import ./item { walking_age }
import ./night { Outcome }
import ./pressing
import ./score
import ./survey
import ./week { day_names }

pub var shows_report = false

// Another tab can start a new week, which has no night to report.
task drop_stale_report {
  run while game.week.nights.is_empty()

  @shows_report = false
}

pub action close_door() {
  skip if running

  if not pressing.settle_shelf() { return }
  evening = copy game.week
  left_out = evening.fridge.bagged().map(item => item.food)
  if not left_out.is_empty() {
    is_sure = await dialog.confirm(
      "Leave {survey.listed(left_out)} out all night?",
      detail: "Food that's left in a bag is thrown away, which costs {score.loss_cost} points each.",
      accept: "Close it anyway",
      decline: "Keep packing",
      is_destructive: true,
    )
    if not is_sure { return }
  }

  hand.choose(none)
  @shows_report = await game.pass_night(evening)
}

pub view Report() {
  if not @shows_report { return }

  outcomes = game.week.nights.last() else return
  news = outcomes.filter(it => it.was_due or it.fate != :kept).sorted_by(score.cost)

  <dialog.Dialog aria-label="Last night" on.close={@shows_report = false}>
    <p class="when">"{day_names[game.week.nights.size - 1]} night"</p>
    <h2>{headline(outcomes)}</h2>
    <ul class="news">
      for outcome in news {
        <li>
          <span class="picture" aria-hidden="true">{outcome.food.picture}</span>
          <p><strong>"{outcome.food.title}: "</strong>{story(outcome)}</p>
          <Mark cost={score.cost(outcome)}/>
        </li>
      }
    </ul>
    <button class="primary" autofocus on.click={@shows_report = false}>
      if game.week.is_over() {
        "See how the week went"
      } else {
        "Open the door on {day_names[game.week.today()]}"
      }
    </button>
  </dialog.Dialog>
}

fn headline(outcomes: [Outcome]) -> Text {
  if outcomes.any(it => it.fate == :walked_out) { return "Were those footsteps?" }
  if outcomes.any(it => it.grew_fur()) { return "Something stirred in the dark" }
  if outcomes.any(it => it.is_lost()) { return "What's that smell?" }
  if outcomes.any(it => it.is_missed_dinner()) { return "Someone went to bed hungry" }
  "Nothing lost"
}

fn story(outcome: Outcome) -> Text {
  missed = if outcome.was_due { "missed dinner, and " } else { "" }
  match outcome.fate {
    :eaten => if outcome.age == 0 {
      "slid out for dinner."
    } else {
      "slid out for dinner, after a shave."
    }
    :kept => "couldn't slide out for dinner."
    :aged => "{missed}grew fur ({outcome.age + 1} of {walking_age})."
    :walked_out => "{missed}got so furry that it walked out."
    :left_out => "{missed}spoiled in the bag."
  }
}
