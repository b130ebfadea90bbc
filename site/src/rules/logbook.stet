// What the browser keeps of each challenge. It's saved apart from the journal, so that no challenge
// can touch a numbered mirage, and a tab that has an older version of the page can't erase one.
import json { Json }
import ./code { Code, code_of }
import ./design { Design }
import ./survey { Survey }
import ./trial { Trial }

// A challenge is filed under its code, since its design is the answer.
pub data Logbook { surveys: Map<Code, Survey> = Map(), trials: Map<Code, Trial> = Map() }

Logbook is Json

fn blank_survey(design: Design) -> Survey { Survey(design.weather().blank_air()) }

pub fn Logbook.survey_of(self, design: Design) -> Survey {
  @surveys.get(code_of(design)) else blank_survey(design)
}

// The survey to write a move in.
pub fn Logbook.open(edit self, design: Design) -> edit Survey {
  @surveys.get_or_insert(code_of(design), blank_survey(design))
}

pub fn Logbook.trial_of(self, design: Design) -> Trial {
  @trials.get(code_of(design)) else Trial {}
}

pub fn Logbook.keep_trial(edit self, design: Design, trial: Trial) {
  // Trying something out changes no survey, and no other challenge's trial.
  claim identical(@surveys, old @surveys)
  claim every code: Code {
    @trials.get(code) == if code == code_of(design) { some(trial) } else { old @trials.get(code) }
  }

  @trials[code_of(design)] = trial
}
