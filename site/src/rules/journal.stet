// What the browser keeps of each mirage, so that a reload neither loses work nor gives looks back.
import json { Json }
import ./survey { Survey }
import ./trial { Trial }
import ./weather { MirageNumber, Weather, last_mirage, weather_of }

pub data Journal {
  surveys: Map<Int, Survey> = Map(),
  trials: Map<Int, Trial> = Map(),
  latest: MirageNumber = 1,
}

Journal is Json

fn blank_survey(number: MirageNumber) -> Survey { Survey(weather_of(number).blank_air()) }

pub fn Journal.survey_of(self, number: MirageNumber) -> Survey {
  @surveys.get(number) else blank_survey(number)
}

// The survey to write a move in, which is also the one to come back to.
pub fn Journal.open(edit self, number: MirageNumber) -> edit Survey {
  @latest = number
  @surveys.get_or_insert(number, blank_survey(number))
}

pub fn Journal.trial_of(self, number: MirageNumber) -> Trial { @trials.get(number) else Trial {} }

pub fn Journal.keep_trial(edit self, number: MirageNumber, trial: Trial) {
  // Trying something out changes no survey, and no other mirage's trial.
  claim identical(@surveys, old @surveys)
  claim every other: MirageNumber {
    @trial_of(other) == if other == number { trial } else { (old self).trial_of(other) }
  }

  @latest = number
  @trials[number] = trial
}

pub fn Journal.stars(self) -> Int {
  @surveys.values().sum(survey => survey.verdict?.stars() else 0)
}

fn Journal.unanswered(self) -> List<MirageNumber> {
  numbers: List<MirageNumber> = List.filled_by(last_mirage, i => i + 1)
  numbers.filter(number => @surveys.get(number)?.is_over() != true)
}

pub fn Journal.first_unanswered(self, weather: Weather) -> MirageNumber? {
  @unanswered().first_where(number => weather_of(number) == weather)
}

// After the last mirage, this goes back to any that were skipped.
pub fn Journal.next_after(self, current: MirageNumber) -> MirageNumber? {
  numbers = @unanswered()
  numbers.first_where(number => number > current) else numbers.first()
}
