// What the views draw from: the game as it would be if the player let go now.
import ./game
import ./hand { Hold }
import ./survey
import ./week { Week }

pub live week = with_set_down(game.week, hand.hold)

// Once the week is over, nothing is due and nothing can be handled.
pub live statuses = if @week.is_over() {
  survey.final_statuses(@week.fridge)
} else {
  survey.statuses(@week.fridge, @week.today())
}

pub live chosen_status =
  @statuses.first_where(status => status.item.food == hand.chosen and not @week.is_over())

// The planned places of the food that isn't shown there.
pub live left_to_move = game.plan?.left_to_move(@week.fridge) else []

fn with_set_down(take played: Week, held: Hold?) -> Week {
  if held?.landing is some(item) { played.move(item.food, item.center, item.heading) }
  played
}
