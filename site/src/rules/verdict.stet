// Judges an answer. There's a star each for the landmark, its distance and the air.
import json { Json }
import ./air { Air }
import ./fit { average_miss, is_good }
import ./landmark { Placed }
import ./light { Distance, every_eye }
import ./puzzle { Puzzle }

// The model is tried on a pole at this distance, whether or not the player sent one.
pub const checking_distance: Distance = 8

pub data Verdict { guess: Placed, truth: Placed, air_miss: Int }

Verdict is Json

pub fn judge(puzzle: Puzzle, model: Air, guess: Placed) -> Verdict {
  claim result.names_landmark() == (guess.landmark == puzzle.truth.landmark)
  claim result.names_distance() == (guess.distance == puzzle.truth.distance)

  // The air is tried from every height, on a pole at 4 km. The numbers are README.md's, and are
  // written out so that a changed constant is caught.
  claim result.air_miss
    == average_miss(puzzle.air, model, [1, 2, 3, 4, 5, 6, 7, 8, 9, 10, 11, 12, 13, 14, 15, 16], 8)

  air_miss = average_miss(puzzle.air, model, every_eye, checking_distance)
  Verdict { guess, truth: puzzle.truth, air_miss }
}

pub fn Verdict.names_landmark(self) -> Bool { @guess.landmark == @truth.landmark }

pub fn Verdict.names_distance(self) -> Bool { @guess.distance == @truth.distance }

pub fn Verdict.fits_air(self) -> Bool {
  // A miss of exactly 0.5 m still earns the star.
  claim result == (@air_miss <= 5)

  is_good(@air_miss)
}

pub fn Verdict.stars(self) -> Int {
  claim result == Int(@names_landmark()) + Int(@names_distance()) + Int(@fits_air())

  [@names_landmark(), @names_distance(), @fits_air()].count(is_earned => is_earned)
}
