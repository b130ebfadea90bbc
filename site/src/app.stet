import widgets/toasts
import ./game
import ./views/charts { Charts }
import ./views/kit { Kit }
import ./views/lineup { Lineup }
import ./views/masthead { Masthead }
import ./views/outcome { Outcome }
import ./views/viewer { Viewer }

// Nothing writes to the journal but the four moves and `keep_trial`, which leaves the surveys
// alone. So no other control can start a mirage over.
claim never uses Storage.set except [
  game.look,
  game.send_pole,
  game.move_layer,
  game.answer,
  game.keep_trial,
]

view Page() {
  <div class="page dark">
    <Masthead/>
    <main>
      <Viewer/>
      <Charts/>
      if not game.notes.is_over() { <Kit/> }
      <Lineup/>
      if game.notes.verdict is some(ruling) { <Outcome ruling={ruling}/> }
    </main>
    <toasts.ToastList/>
  </div>
}
