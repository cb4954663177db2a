// The week's dinners, with a mark for each night that has passed.
import icons { Icon }
import ./game
import ./score
import ./week { day_names }

pub view Calendar() {
  <ol aria-label="This week's dinners">
    for day, name in day_names key day {
      dinner = game.week.dinner(day)
      <li aria-current={if day == game.week.nights.size { "date" } else { "false" }}>
        <span class="day">
          {name.first_bytes(3)}
          if game.week.nights.get(day) is some(outcomes) {
            " "
            <Mark cost={outcomes.sum(score.cost)}/>
          }
        </span>
        if game.week.helped.has(day) {
          <span class="helped" role="img" aria-label="Helped on {name}" title="A plan was shown">
            <Icon name={icons.wand_sparkles}/>
          </span>
        }
        <span
          class="dinner"
          class.crowded={dinner.size > 3}
          role="img"
          aria-label={dinner.map(food => food.name).join(", ")}
        >
          {dinner.map(food => food.picture).join("")}
        </span>
      </li>
    }
  </ol>
}

pub view Mark(cost: Int) {
  <b class.slip={cost > 0}>
    if cost > 0 { "−{cost}" } else { "✓" }
  </b>
}
