// Starting over, with a choice of how crowded the fridge gets.
import widgets/dialog
import ./game
import ./pressing { GameButton }
import ./shopping { Household }

pub view NewWeek(on.close) {
  fn start(household: Household) {
    game.start(household, u32(Random.below(1_000_000_000)))
    on.close()
  }

  <dialog.Dialog aria-label="New week" on.close={on.close()}>
    <h2>"Who's sharing the fridge?"</h2>
    if not game.week.is_over() { <p class="muted">"Starting a new week ends this one."</p> }
    <div class="households">
      for household in Household.all {
        <GameButton id={household.name} on.press={start(household)}>
          <strong>{household.title}</strong>
          <span>"{household.blurb} · {household.eaten} due a night"</span>
          if game.best_scores.get(household) is some(best) {
            <span class="best">"Best: {best}"</span>
          }
        </GameButton>
      }
    </div>
    <button class="ghost" autofocus on.click={on.close()}>"Cancel"</button>
  </dialog.Dialog>
}
