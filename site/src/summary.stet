// How the week went.
import ./game
import ./pressing { GameButton }
import ./score

table praise(stars: Int) -> Str {
  3    => "Nothing lost in the fridge!"
  2    => "A well-kept shelf"
  1    => "A bit whiffy at the back"
  else => "It's an ecosystem now"
}

pub view Summary(on.new_week) {
  live stars = score.stars(game.points)
  live outcomes = game.week.nights.flat_map(night => night)

  <div class="summary">
    <p class="stars" role="img" aria-label="{@stars} of 3 stars">
      for star in 1..=3 { <span class.earned={star <= @stars}>"★"</span> }
    </p>
    <h2>{praise(@stars)}</h2>
    <dl>
      <div><dt>"Points"</dt><dd>{game.points}</dd></div>
      <div><dt>"Eaten"</dt><dd>{@outcomes.count(it => it.fate == :eaten)}</dd></div>
      <div><dt>"Missed"</dt><dd>{@outcomes.count(it => it.is_missed_dinner())}</dd></div>
      <div><dt>"Coats of fur"</dt><dd>{@outcomes.count(it => it.grew_fur())}</dd></div>
      <div><dt>"Lost"</dt><dd>{@outcomes.count(it => it.is_lost())}</dd></div>
    </dl>
    if game.week.is_helped() {
      <p id="helped">
        "{game.week.helped.size.with_noun("day was", "days were")} helped by a plan, "
        "so no best score was kept."
      </p>
    }
    <div class="row">
      <GameButton on.press={game.start(game.week.household, game.week.seed)}>
        "Replay this week"
      </GameButton>
      <button class="primary" on.click={on.new_week()}>"Play another week"</button>
    </div>
  </div>
}
