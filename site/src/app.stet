import widgets/toasts
import ./game
import ./place
import ./progress
import ./rules/round { Round }
import ./views/builder { Builder }
import ./views/charts { Charts, WorkshopCharts }
import ./views/kit { Kit, WorkshopKit }
import ./views/lineup { Lineup }
import ./views/masthead { Masthead }
import ./views/outcome { Outcome }
import ./views/viewer { Viewer, WorkshopViewer }

// Nothing writes to storage but the four moves and `keep_trial`, which leaves the surveys alone. So
// no other control can start a round over, and the workshop saves nothing.
claim never uses Storage.set except [
  game.look,
  game.send_pole,
  game.move_layer,
  game.answer,
  game.keep_trial,
]

// This file's tasks start last, so these notices go above one about the workshop's address.
task tell_on_opening { progress.tell_of_losses() }

view Page() {
  <div class="page dark">
    <Masthead/>
    match place.current {
      :round(name, puzzle) => <RoundPanels round={game.round_of(name, puzzle)}/>
      :workshop => <WorkshopPanels/>
      :bad_link => <BadLink/>
    }
    <toasts.ToastList/>
  </div>
}

view RoundPanels(round: Round) {
  <main>
    <Viewer round={round}/>
    <Charts round={round}/>
    if not round.survey.is_over() { <Kit round={round}/> }
    <Lineup round={round}/>
    if round.survey.verdict is some(verdict) { <Outcome round={round} verdict={verdict}/> }
  </main>
}

view WorkshopPanels() {
  <main>
    <WorkshopViewer/>
    <WorkshopCharts/>
    <WorkshopKit/>
    <Builder/>
  </main>
}

view BadLink() {
  <main>
    <section class="panel bad-link">
      <h3>"This link doesn't lead to a challenge"</h3>
      <p>
        "It may have been cut short or changed on its way, or its scene can't be made into a fair "
        "puzzle. Ask whoever sent it for the link again."
      </p>
      <a class="button primary" href="?mirage={progress.journal.latest}">"Back to the mirages"</a>
    </section>
  </main>
}
