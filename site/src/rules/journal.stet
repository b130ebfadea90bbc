// The records of the numbered mirages, and what they add up to.
import format { Flat }
import json { Json }
import ./records { Move, Progress, Records }
import ./weather { MirageNumber, Weather, last_mirage, weather_of }

// In the saved text, `latest` is written beside the records' own two fields.
pub data Journal { records: Flat<Records<Int>> = Flat(Records<Int> {}), latest: MirageNumber = 1 }

Journal is Json

pub fn Journal.progress_of(self, number: MirageNumber) -> Progress {
  @records.value.progress_of(number, weather_of(number))
}

// The mirage that a move is made in is also the one to come back to.
pub fn Journal.play(edit self, number: MirageNumber, move: Move) {
  // What's tried out is read back for this mirage, and nothing else that's read back changes.
  claim if move is :try_out(_) {
    identical(@records.value.surveys, old @records.value.surveys)
  }

  claim if move is :try_out(trial) {
    every other: MirageNumber {
      was = (old self).progress_of(other).trial
      @progress_of(other).trial == if other == number { trial } else { was }
    }
  }

  @latest = number
  @records.value.play(number, weather_of(number), move)
}

pub fn Journal.stars(self) -> Int {
  @records.value.surveys.values().sum(survey => survey.verdict?.stars() else 0)
}

fn Journal.unanswered(self) -> List<MirageNumber> {
  numbers: List<MirageNumber> = List.filled_by(last_mirage, i => i + 1)
  numbers.filter(number => @records.value.surveys.get(number)?.is_over() != true)
}

pub fn Journal.first_unanswered(self, weather: Weather) -> MirageNumber? {
  @unanswered().first_where(number => weather_of(number) == weather)
}

// After the last mirage, this goes back to any that were skipped.
pub fn Journal.next_after(self, current: MirageNumber) -> MirageNumber? {
  numbers = @unanswered()
  numbers.first_where(number => number > current) else numbers.first()
}
