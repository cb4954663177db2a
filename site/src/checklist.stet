// The note on the fridge, which says what's left to do today.
import icons { Icon }
import ./evening
import ./game
import ./hand
import ./pressing { GameButton }
import ./preview
import ./score
import ./survey { Status }
import ./week { day_names }

pub view Checklist() {
  live seen = preview.statuses.count(status => status.is_seen)
  live others = preview.statuses.filter(status => not status.is_due and not status.is_seen)
  live at_stake = score.at_stake(preview.week.fridge, game.week.today())

  <header>
    <h2>{day_names[game.week.today()]}</h2>
    <p id="seen">"{@seen} of {preview.statuses.size.with_noun("label", "labels")} in sight"</p>
  </header>
  <div class="lists">
    <div id="tonight">
      <h3>"Due tonight"</h3>
      <Entries
        statuses={preview.statuses.filter(status => status.is_due)}
        if_empty="Nothing. It's toast tonight."
      />
    </div>
    <div id="overlooked">
      <h3>"Also out of sight"</h3>
      <Entries statuses={@others} if_empty="Nothing at all."/>
    </div>
  </div>
  <footer>
    <p id="forecast" class.fine={@at_stake == 0}>
      if @at_stake == 0 {
        "All set for the night."
      } else {
        "Closing now costs {@at_stake} points."
      }
    </p>
    <GameButton class.primary={@at_stake == 0} on.press={evening.close_door()}>
      <Icon name={icons.moon}/>"Close the door"
    </GameButton>
  </footer>
}

view Entries(statuses: [Status], if_empty: Str) {
  if statuses.is_empty() { <p class="muted">{if_empty}</p> }
  <ul>
    for status in statuses key status.item.food {
      <li class.fine={status.is_fine()}>
        <button class="plain" on.click={hand.choose(status.item.food)}>
          <span aria-hidden="true">{status.item.food.picture}</span>
          <span class="words"><strong>"{status.item.food.title} "</strong>{status.verdict()}</span>
        </button>
      </li>
    }
  </ul>
}
