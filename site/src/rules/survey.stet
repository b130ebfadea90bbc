// All that the player has done about one mirage, and what that lets them see.
import json { Json }
import ./air { Air }
import ./fit { average_miss, readings }
import ./landmark { Placed }
import ./light { Distance, Eye, first_eye }
import ./puzzle { Puzzle }
import ./scene { Scene }
import ./verdict { Verdict, judge }

// This counts the first look, which is free.
pub const most_looks = 4

pub type Survey {
  pub readonly looks: List<Eye>,
  pub readonly pole: Distance?,
  pub readonly model: Air,
  pub readonly verdict: Verdict?,
}
  claim 1 <= @looks.size <= most_looks and @looks[0] == first_eye
  // No look is wasted on a height that has already been seen.
  // allow(slow-guard): the claim above keeps the list to four looks.
  claim every later in 0..@looks.size {
    every earlier in 0..later { @looks[earlier] != @looks[later] }
  }
  // These hold for every move, including one that's added later.
  claim every method { only_goes_forward(old self, self) }

pub Survey is Json

// No look is given back, the pole stays where it was sent, and the answer ends it all.
spec fn only_goes_forward(was: Survey, now: Survey) -> Bool {
  was.looks.size <= now.looks.size <= 4
    and now.looks[..was.looks.size] == was.looks
    and (was.pole is none or now.pole == was.pole)
    and (was.verdict is none or identical(now, was))
}

pub fn Survey.new(model: Air) -> Survey {
  claim result.looks == [2] and result.pole is none and result.verdict is none
  claim result.model == model

  Survey { looks: [first_eye], pole: none, model, verdict: none }
}

pub fn Survey.is_over(self) -> Bool { @verdict is not none }

pub fn Survey.looks_left(self) -> Int { most_looks - @looks.size }

pub fn Survey.look(edit self, eye: Eye) {
  spec is_allowed =
    old @verdict is none and old @looks.size < most_looks and not old @looks.has(eye)
  claim if is_allowed { @looks == old @looks + [eye] } else { @looks == old @looks }
  claim identical(self, Survey { ..old self, looks: @looks })

  if @is_over() or @looks_left() == 0 or @looks.has(eye) { return }
  @looks.push(eye)
}

pub fn Survey.send_pole(edit self, distance: Distance) {
  spec is_allowed = old @verdict is none and old @pole is none
  claim if is_allowed { @pole == distance } else { @pole == old @pole }
  claim identical(self, Survey { ..old self, pole: @pole })

  if not @is_over() and @pole is none { @pole = distance }
}

pub fn Survey.move_layer(edit self, index: Int, meters: F64, degrees: F64) {
  claim if old @verdict is not none { identical(self, old self) }
  claim identical(self, Survey { ..old self, model: @model })

  // Before the answer, that one layer moves and no other.
  claim @model.layers.size == old @model.layers.size
  claim every i, layer in old @model.layers {
    is_moved = i == index and @verdict is none
    @model.layers[i] == if is_moved { layer.moved_to(meters, degrees) } else { layer }
  }

  if @is_over() { return }
  layer = @model.layers.get(index) else return
  @model.layers[index] = layer.moved_to(meters, degrees)
}

pub fn Survey.answer(edit self, puzzle: Puzzle, guess: Placed) {
  // The first answer is final.
  claim if old @verdict is not none { identical(self, old self) }
  claim if old @verdict is none { @verdict?.guess == guess and @verdict?.truth == puzzle.truth }
  claim if old @verdict is none { @verdict == judge(puzzle, @model, guess) }
  claim identical(self, Survey { ..old self, verdict: @verdict })

  if not @is_over() { @verdict = judge(puzzle, @model, guess) }
}

// What the telescope shows from this height, or none if it's capped there.
pub fn Survey.telescope(self, puzzle: Puzzle, eye: Eye) -> Scene? {
  claim (result is not none) == (@looks.has(eye) or @verdict is not none)
  claim if result is some(shown) {
    shown.air == puzzle.air and shown.subject == puzzle.truth and shown.pole == @pole
  }

  if not @is_over() and not @looks.has(eye) { return none }
  Scene { air: puzzle.air, subject: puzzle.truth, pole: @pole }
}

// What the player expects to see. After the answer, the lineup is tried out in the true air.
pub fn Survey.prediction(self, puzzle: Puzzle, guess: Placed?) -> Scene {
  // Until the answer, nothing in it comes from the puzzle.
  claim result.air == if @verdict is none { @model } else { puzzle.air }
  claim result.subject == guess and result.pole == @pole

  Scene { air: if @is_over() { puzzle.air } else { @model }, subject: guess, pole: @pole }
}

// How far the model misses the pole in the look from this height, in tenths of a meter.
pub fn Survey.miss_from(self, puzzle: Puzzle, eye: Eye) -> Int? {
  // A miss is a clue to the true air, so it takes both the pole and a look.
  claim (result is not none) == (@pole is not none and @looks.has(eye))
  claim if result is some(tenths) and @pole is some(distance) {
    tenths == average_miss(puzzle.air, @model, [eye], distance)
  }

  if not @looks.has(eye) { return none }
  average_miss(puzzle.air, @model, [eye], try @pole)
}

// A challenge's air can hide the whole pole from a look, and then any model would miss by nothing.
pub fn Survey.shows_stripes(self, puzzle: Puzzle, eye: Eye) -> Bool {
  claim if result { @pole is not none and @looks.has(eye) }

  distance = @pole else return false
  @looks.has(eye) and not readings(puzzle.air, F64(eye), distance).is_empty()
}
