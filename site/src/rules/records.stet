// What the browser keeps of each round, so that a reload neither loses work nor gives looks back.
// The mirages' journal and the challenges' logbook both keep it in this way.
import json { Json }
import ./landmark { Placed }
import ./light { Distance, Eye }
import ./puzzle { Puzzle }
import ./survey { Survey }
import ./trial { Trial }
import ./weather { Weather }

// Each round is filed under a name, which is a mirage's number or a challenge's code.
pub data Records<Name: Key + Copy + Owned> {
  surveys: Map<Name, Survey> = Map(),
  trials: Map<Name, Trial> = Map(),
}

Records<Name: Key + Copy + Owned + Json> is Json

pub data Progress { survey: Survey, trial: Trial }

// Everything that a player can do to a round's progress.
pub type Move =
  | look(Eye)
  | send_pole(Distance)
  | move_layer(index: Int, meters: F64, degrees: F64)
  | answer(Puzzle, Placed)
  | try_out(Trial)

fn blank_survey(weather: Weather) -> Survey { Survey(weather.blank_air()) }

pub fn Records.progress_of(self, name: Name, weather: Weather) -> Progress {
  Progress {
    survey: @surveys.get(name) else blank_survey(weather),
    trial: @trials.get(name) else Trial {},
  }
}

pub fn Records.play(edit self, name: Name, weather: Weather, move: Move) {
  // Trying something out changes no survey, and no other round's trial.
  claim if move is :try_out(_) { identical(@surveys, old @surveys) }
  claim if move is :try_out(trial) {
    every other: Name {
      @trials.get(other) == if other == name { some(trial) } else { old @trials.get(other) }
    }
  }

  match move {
    :look(eye) => @open(name, weather).look(eye)
    :send_pole(site) => @open(name, weather).send_pole(site)
    :move_layer(index, meters, degrees) => @open(name, weather).move_layer(index, meters, degrees)
    :answer(puzzle, guess) => @open(name, weather).answer(puzzle, guess)
    :try_out(trial) => @trials[name] = trial
  }
}

// The survey to write a move in.
fn Records.open(edit self, name: Name, weather: Weather) -> edit Survey {
  @surveys.get_or_insert(name, blank_survey(weather))
}
