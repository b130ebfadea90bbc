// The round that's being played, and the moves that change it. Each move takes its round, which
// only a round's own panels have.
import ./progress
import ./rules/landmark { Placed }
import ./rules/light { Distance, Eye }
import ./rules/puzzle { Puzzle }
import ./rules/round { Round, RoundName }
import ./rules/trial { Trial }

pub fn round_of(name: RoundName, puzzle: Puzzle) -> Round {
  saved = progress.of(name)
  Round { name, puzzle, survey: saved.survey, trial: saved.trial.within(puzzle.lineup) }
}

pub fn look(round: Round, eye: Eye) { progress.save(round.name, :look(eye)) }

pub fn send_pole(round: Round) { progress.save(round.name, :send_pole(round.trial.pole_site)) }

pub fn move_layer(round: Round, index: Int, meters: F64, degrees: F64) {
  // Most of a drag's moves are too small to change anything, and needn't be saved.
  layer = round.survey.model.layers.get(index) else return
  if layer.moved_to(meters, degrees) == layer { return }
  progress.save(round.name, :move_layer(index, meters, degrees))
}

pub fn answer(round: Round) {
  guess = round.trial.guess() else return
  progress.save(round.name, :answer(round.puzzle, guess))
}

// An entry's own distance is a secret until the answer.
pub fn choose(round: Round, entry: Placed) {
  distance = if round.survey.is_over() { entry.distance } else { round.trial.distance }
  keep_trial(round, Trial { ..round.trial, pick: entry.landmark, distance })
}

pub fn move_guess(round: Round, to: Distance) {
  keep_trial(round, Trial { ..round.trial, distance: to })
}

pub fn move_pole_site(round: Round, to: Distance) {
  keep_trial(round, Trial { ..round.trial, pole_site: to })
}

fn keep_trial(round: Round, trial: Trial) { progress.save(round.name, :try_out(trial)) }
