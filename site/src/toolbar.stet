// Says how the chosen item stands, beside the buttons that act on it.
import icons { Icon }
import ./coach
import ./game
import ./hand
import ./item { Day, Item }
import ./moves
import ./pressing { GameButton }
import ./preview
import ./week { day_names }

pub view Toolbar(...div) {
  <div class="toolbar" ...>
    <p role="status" id="chosen">
      if preview.chosen_status is some(status) {
        <strong>"{status.item.food.title}: {status.verdict()}"</strong>
        <small>{details(status.item, game.week.today())}</small>
      } else {
        <strong>"Drag the food, and turn its label to the door."</strong>
        <small>"Whatever can't be seen grows fur."</small>
      }
    </p>
    <div class="buttons">
      <GameButton
        class="icon"
        aria-label="Turn counterclockwise"
        disabled={preview.chosen_status is none}
        on.press={hand.turn(-1)}
      >
        <Icon name={icons.rotate_ccw}/>
      </GameButton>
      <GameButton
        class="icon"
        aria-label="Turn clockwise"
        disabled={preview.chosen_status is none}
        on.press={hand.turn(1)}
      >
        <Icon name={icons.rotate_cw}/>
      </GameButton>
      <GameButton on.press={moves.face_door()}>"Face the door"</GameButton>
      // Taking the focus would set carried food down before Undo could put it back.
      <GameButton
        disabled={not moves.can_undo}
        on.mousedown={if hand.has_moved { event.prevent_default() }}
        on.press={moves.undo()}
      >
        <Icon name={icons.undo_2}/>"Undo"
      </GameButton>
      <GameButton
        disabled={preview.statuses.all(status => status.is_fine())}
        on.press={moves.take_hint()}
      >
        <Icon name={icons.lightbulb}/>"Hint"
      </GameButton>
      <GameButton id="show-me-how" on.press={coach.show_me_how()}>
        <Icon name={icons.wand_sparkles}/>"Show me how"
      </GameButton>
    </div>
  </div>
}

fn details(item: Item, today: Day) -> Text {
  due = match item.due {
    none => "Keeps all week"
    some(day) if day < today => "Overdue since {day_names[day]}"
    some(day) if day == today => "Due tonight"
    some(day) => "Due {day_names[day]}"
  }

  fur = if item.age == 0 { "fresh" } else { "{item.age.with_noun("night", "nights")} of fur" }
  "{due} · {(item.food.pack.height + 5) / 10} cm tall · {fur}"
}
