import ./landmark { Placed }
import ./light { Distance }
import ./setter { set_puzzle }

fn answer_rightly(edit journal: Journal, number: MirageNumber) {
  puzzle = set_puzzle(number)
  journal.play(number, :answer(puzzle, puzzle.truth))
}

test "answered mirages are counted and passed over, but one that's only begun isn't" {
  var journal = Journal {}
  for number in [1, 3, 300] { answer_rightly(edit journal, number) }
  journal.play(2, :look(9))
  expect journal.stars() == 6
  expect journal.first_unanswered(:noon) == 4 and journal.first_unanswered(:dusk) == 2
  expect journal.next_after(2) == 4 and journal.next_after(299) == 2
}

// With few mirages and heights, generated steps often meet.
type FewMirages = Int where 1 <= it <= 2
type FewEyes = Int where 1 <= it <= 6
type Step = look(FewEyes) | send_pole(Distance) | warm_sand | answer(Distance) | reload
type Steps = List<(FewMirages, Step)> where it.size <= 24

data PlainSurvey { looks: List<Int> = [2], pole: Int? = none, sand: Int = 0, said: Int? = none }

fn PlainSurvey.play(edit self, step: Step) {
  if @said is not none { return }
  match step {
    :look(eye) => if @looks.size < 4 and not @looks.has(eye) { @looks.push(eye) }
    :send_pole(distance) => @pole = @pole else distance
    :warm_sand => @sand = 20
    :answer(distance) => @said = distance
    :reload => {}
  }
}

test "a move touches only its own mirage, and saving loses nothing" (steps: Steps) {
  set_time_limit(2m)
  puzzles = [set_puzzle(1), set_puzzle(2)]
  var journal = Journal {}, plain = [PlainSurvey {}, PlainSurvey {}]
  for (number, step) in steps {
    puzzle = puzzles[number - 1]
    match step {
      :look(eye) => journal.play(number, :look(eye))
      :send_pole(distance) => journal.play(number, :send_pole(distance))
      :warm_sand => journal.play(number, :move_layer(0, 4.0, 20.0))
      :answer(distance) =>
        journal.play(number, :answer(puzzle, Placed { ..puzzle.truth, distance }))
      :reload => journal = json.decode<Journal>(json.encode(journal))
    }

    plain[number - 1].play(step)
    for i, expected in plain {
      survey = journal.progress_of(i + 1).survey
      expect survey.looks == expected.looks and survey.pole == expected.pole
      expect survey.model.layers[0].warmth == expected.sand
      expect survey.verdict?.guess.distance == expected.said
    }
  }
}

test "a saved survey that breaks the rules about looks can't be read" {
  (looks, is_read) = each(
    ("2,5,9,16", true),
    ("2,5,9,16,12", false),
    ("2,5,5", false),
    ("2,17", false),
    ("9", false),
    ("", false),
  )

  saved = `{"surveys":[[1,{"looks":[LOOKS],"model":{"layers":[]}}]],"latest":1}`
  expect (json.try_decode<Journal>(saved.replace("LOOKS", looks)) is not none) == is_read
}
