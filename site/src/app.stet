import ./doorway { Doorway }
import ./overhead { Overhead }
import ./toolbar { Toolbar }

view Page() {
  <main>
    <header><h1>"Nothing Lost " <span>"in the Fridge"</span></h1></header>
    <div class="front"><Doorway/></div>
    <div class="board"><Overhead/></div>
    <Toolbar class="tools"/>
  </main>
}
