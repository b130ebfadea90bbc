import widgets/toasts
import ./game
import ./views/builder { Builder }
import ./views/charts { Charts, WorkshopCharts }
import ./views/kit { Kit, WorkshopKit }
import ./views/lineup { Lineup }
import ./views/masthead { Masthead }
import ./views/outcome { Outcome }
import ./views/viewer { Viewer, WorkshopViewer }

// Nothing writes to the journal but the four moves and `keep_trial`, which leaves the surveys
// alone. So no other control can start a mirage over.
claim never uses Storage.set except [
  game.look,
  game.send_pole,
  game.move_layer,
  game.answer,
  game.keep_trial,
]

view Page() {
  <div class="page dark">
    <Masthead/>
    if game.place == :workshop { <Workshop/> } else { <Round/> }
    <toasts.ToastList/>
  </div>
}

view Round() {
  <main>
    <Viewer/>
    <Charts/>
    if not game.notes.is_over() { <Kit/> }
    <Lineup/>
    if game.notes.verdict is some(ruling) { <Outcome ruling={ruling}/> }
  </main>
}

view Workshop() {
  <main>
    <WorkshopViewer/>
    <WorkshopCharts/>
    <WorkshopKit/>
    <Builder/>
  </main>
}
