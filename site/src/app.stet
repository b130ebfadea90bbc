import ./game
import ./views/charts { Charts }
import ./views/kit { Kit }
import ./views/lineup { Lineup }
import ./views/masthead { Masthead }
import ./views/outcome { Outcome }
import ./views/viewer { Viewer }

view Page() {
  <div class="page dark">
    <Masthead/>
    <main>
      <Viewer/>
      <Charts/>
      if not game.notes.is_over() { <Kit/> }
      <Lineup/>
      if game.notes.verdict is some(ruling) { <Outcome ruling={ruling}/> }
    </main>
  </div>
}
