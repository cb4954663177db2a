import widgets/dialog
import widgets/toasts
import ./checklist { Checklist }
import ./doorway { Doorway }
import ./evening
import ./overhead { Overhead }
import ./toolbar { Toolbar }

view Page() {
  <main>
    <header><h1>"Nothing Lost " <span>"in the Fridge"</span></h1></header>
    <div class="front"><Doorway/></div>
    <div class="board"><Overhead/></div>
    <Toolbar class="tools"/>
    <section class="note"><Checklist/></section>
    <evening.Report/>
    <dialog.ConfirmDialog/>
    <toasts.ToastList/>
  </main>
}
