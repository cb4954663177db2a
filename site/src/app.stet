import ./overhead { Overhead }
import ./toolbar { Toolbar }

view Page() {
  <main>
    <header><h1>"Nothing Lost " <span>"in the Fridge"</span></h1></header>
    <section class="board"><Overhead/></section>
    <Toolbar/>
  </main>
}
