// Judges an answer. There's a star each for the landmark, its distance and the air.
import json { Json }
import ./air { Air }
import ./fit { average_miss, good_miss }
import ./landmark { Placed }
import ./light { Distance, every_eye }
import ./puzzle { Puzzle }

// The model is tried on a pole at this distance, whether or not the player sent one.
const checking_distance: Distance = 8

pub data Verdict { guess: Placed, truth: Placed, air_miss: Int }

Verdict is Json

pub fn judge(mirage: Puzzle, model: Air, guess: Placed) -> Verdict {
  claim result.names_landmark() == (guess.landmark == mirage.truth.landmark)
  claim result.names_distance() == (guess.distance == mirage.truth.distance)

  air_miss = average_miss(mirage.air, model, every_eye, checking_distance)
  Verdict { guess, truth: mirage.truth, air_miss }
}

pub fn Verdict.names_landmark(self) -> Bool { @guess.landmark == @truth.landmark }

pub fn Verdict.names_distance(self) -> Bool { @guess.distance == @truth.distance }

pub fn Verdict.fits_air(self) -> Bool { @air_miss <= good_miss }

pub fn Verdict.stars(self) -> Int {
  [@names_landmark(), @names_distance(), @fits_air()].count(is_earned => is_earned)
}
