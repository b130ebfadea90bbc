import widgets/toasts
import ./game
import ./views/builder { Builder }
import ./views/charts { Charts, WorkshopCharts }
import ./views/kit { Kit, WorkshopKit }
import ./views/lineup { Lineup }
import ./views/masthead { Masthead }
import ./views/outcome { Outcome }
import ./views/viewer { Viewer, WorkshopViewer }

// Nothing writes to storage but the four moves and `keep_trial`, which leaves the surveys alone. So
// no other control can start a round over, and the workshop saves nothing.
claim never uses Storage.set except [
  game.look,
  game.send_pole,
  game.move_layer,
  game.answer,
  game.keep_trial,
]

view Page() {
  <div class="page dark">
    <Masthead/>
    match game.place {
      :mirage(_) | :challenge(_) => <Round/>
      :workshop => <Workshop/>
      :bad_link => <BadLink/>
    }
    <toasts.ToastList/>
  </div>
}

view Round() {
  <main>
    <Viewer/>
    <Charts/>
    if not game.survey.is_over() { <Kit/> }
    <Lineup/>
    if game.survey.verdict is some(verdict) { <Outcome verdict={verdict}/> }
  </main>
}

view Workshop() {
  <main>
    <WorkshopViewer/>
    <WorkshopCharts/>
    <WorkshopKit/>
    <Builder/>
  </main>
}

view BadLink() {
  <main>
    <section class="panel bad-link">
      <h3>"This link doesn't lead to a challenge"</h3>
      <p>
        "It may have been cut short or changed on its way, or its scene can't be made into a fair "
        "puzzle. Ask whoever sent it for the link again."
      </p>
      <a class="button primary" href="?mirage={game.journal.latest}">"Back to the mirages"</a>
    </section>
  </main>
}
