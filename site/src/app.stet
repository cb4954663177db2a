import page
import widgets/dialog
import widgets/toasts
import ./calendar { Calendar }
import ./checklist { Checklist }
import ./coach { PlanStrip }
import ./doorway { Doorway }
import ./evening
import ./game
import ./hand
import ./help { Help }
import ./keys
import ./new_week { NewWeek }
import ./overhead { Overhead }
import ./summary { Summary }
import ./toolbar { Toolbar }
import ./week { Week }

// No handler throws the shopping away unless the player has said yes.
claim before game.pass_night(closing) {
  (every _, item in closing.fridge.items { item.is_shelved() }) or dialog.confirm returned true
}

claim never uses Week.close_door except [game.pass_night]

// No handler takes a best score from a week that was helped.
claim before game.record(finished) { finished.is_over() and finished.helped.is_empty() }

view Page() {
  var is_starting_over = false
  var shows_help = false

  // The note's length follows a drag. If the page's did too, the browser would scroll it, or add a
  // scrollbar, and the shelf would move under the pointer.
  var held_height = 0.0

  fn hold_height() {
    whole = page.rect("main") else panic("the page isn't drawn")
    @held_height = whole.height
  }

  <main
    class.dragging={hand.is_dragging}
    style.--held-height="{@held_height}px"
    on.keydown={keys.press(event)}
  >
    <header>
      <h1>"Nothing Lost " <span>"in the Fridge"</span></h1>
      <p id="score">"Score " <strong>{game.points}</strong></p>
      <button on.click={@shows_help = true}>"How to play"</button>
      <button on.click={@is_starting_over = true}>"New week"</button>
    </header>
    <div class="front"><Doorway/></div>
    <div class="board"><Overhead on.drag_start={hold_height()}/></div>
    if not game.week.is_over() {
      <Toolbar class="tools"/>
      <PlanStrip class="plan"/>
    }
    <section class="note">
      <Calendar/>
      if game.week.is_over() {
        <Summary on.new_week={@is_starting_over = true}/>
      } else {
        <Checklist/>
      }
    </section>
    if @is_starting_over { <NewWeek on.close={@is_starting_over = false}/> }
    if @shows_help { <Help on.close={@shows_help = false}/> }
    <evening.Report/>
    <dialog.ConfirmDialog/>
    <toasts.ToastList class="notices"/>
  </main>
}
