import ./game
import ./views/charts { Charts }
import ./views/kit { Kit }
import ./views/lineup { Lineup }
import ./views/outcome { Outcome }
import ./views/viewer { Viewer }

view Page() {
  <div class="page dark">
    <header class="masthead">
      <hgroup>
        <h1>"Reading the Mirage"</h1>
        <p>
          "A tower seems to stand on its own reflection. What is really there, and how far off?"
        </p>
      </hgroup>
    </header>
    <main>
      <Viewer/>
      <Charts/>
      if not game.notes.is_over() { <Kit/> }
      <Lineup/>
      if game.notes.verdict is some(ruling) { <Outcome ruling={ruling}/> }
    </main>
  </div>
}
