// All that the player has done about one mirage, and what that lets them see.
import json { Json }
import ./air { Air }
import ./fit { average_miss }
import ./landmark { Placed }
import ./light { Distance, Eye, first_eye }
import ./puzzle { Puzzle }
import ./scene { Scene }
import ./verdict { Verdict, judge }

// This counts the first look, which is free.
pub const most_looks = 4

pub type Survey {
  pub readonly looks: List<Eye>,
  pub readonly pole: Distance?,
  pub readonly model: Air,
  pub readonly verdict: Verdict?,
}
  claim 1 <= @looks.size <= most_looks and @looks[0] == first_eye
  // No look is wasted on a height that has already been seen.
  // allow(slow-guard): the claim above keeps the list to four looks.
  claim every later in 0..@looks.size {
    every earlier in 0..later { @looks[earlier] != @looks[later] }
  }

pub Survey is Json

pub fn Survey.new(model: Air) -> Survey {
  Survey { looks: [first_eye], pole: none, model, verdict: none }
}

pub fn Survey.is_over(self) -> Bool { @verdict is not none }

pub fn Survey.looks_left(self) -> Int { most_looks - @looks.size }

pub fn Survey.look(edit self, eye: Eye) {
  spec is_allowed =
    old @verdict is none and old @looks.size < most_looks and not old @looks.has(eye)
  claim if is_allowed { @looks == old @looks + [eye] } else { @looks == old @looks }
  claim identical(self, Survey { ..old self, looks: @looks })

  if @is_over() or @looks_left() == 0 or @looks.has(eye) { return }
  @looks.push(eye)
}

pub fn Survey.send_pole(edit self, distance: Distance) {
  spec is_allowed = old @verdict is none and old @pole is none
  claim if is_allowed { @pole == distance } else { @pole == old @pole }
  claim identical(self, Survey { ..old self, pole: @pole })

  if not @is_over() and @pole is none { @pole = distance }
}

pub fn Survey.move_layer(edit self, index: Int, meters: F64, degrees: F64) {
  claim if old @verdict is not none { identical(self, old self) }
  claim identical(self, Survey { ..old self, model: @model })

  if @is_over() { return }
  layer = @model.layers.get(index) else return
  @model.layers[index] = layer.moved_to(meters, degrees)
}

pub fn Survey.answer(edit self, mirage: Puzzle, guess: Placed) {
  // The first answer is final.
  claim if old @verdict is not none { identical(self, old self) }
  claim if old @verdict is none { @verdict?.guess == guess and @verdict?.truth == mirage.truth }
  claim if old @verdict is none { @verdict == judge(mirage, @model, guess) }
  claim identical(self, Survey { ..old self, verdict: @verdict })

  if not @is_over() { @verdict = judge(mirage, @model, guess) }
}

// What the telescope shows from this height, or none if it's capped there.
pub fn Survey.telescope(self, mirage: Puzzle, eye: Eye) -> Scene? {
  claim (result is not none) == (@looks.has(eye) or @verdict is not none)
  claim if result is some(shown) {
    shown.air == mirage.air and shown.subject == mirage.truth and shown.pole == @pole
  }

  if not @is_over() and not @looks.has(eye) { return none }
  Scene { air: mirage.air, subject: mirage.truth, pole: @pole }
}

// How far the model misses the pole in the look from this height, in tenths of a meter.
pub fn Survey.miss_from(self, mirage: Puzzle, eye: Eye) -> Int? {
  // A miss is a clue to the true air, so it takes both the pole and a look.
  claim (result is not none) == (@pole is not none and @looks.has(eye))
  claim if result is some(tenths) and @pole is some(distance) {
    tenths == average_miss(mirage.air, @model, [eye], distance)
  }

  if not @looks.has(eye) { return none }
  average_miss(mirage.air, @model, [eye], try @pole)
}
