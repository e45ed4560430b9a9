import ./bench { Bench }
import ./dial { Dial }
import ./ending { Collapse, Finish }
import ./game
import ./readings { Readings }
import ./wheel { Wheel }

view Page() {
  <div class="page dark">
    <header>
      <hgroup>
        <h1>"Centering a Pot of Words"</h1>
        <p>"An M is a fat lump of clay. An I is barely a pinch. Keep the pot from leaning."</p>
      </hgroup>
    </header>
    <main>
      <div class="studio"><Wheel/></div>
      <Dial/>
      <Readings/>
      match game.pot.stage() {
        :growing => <Bench/>
        :collapsed => <Collapse/>
        :finished => <Finish/>
      }
    </main>
  </div>
}
