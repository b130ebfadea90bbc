import ./code { code_of }
import ./samples {
  pagoda_design, warm_dawn, saved_survey, saved_text, saved_trial, with_each_field_as,
}

fn journal_of(surveys: [Int], trials: [Int], latest: Str = "1") -> Journal {
  json.decode<Journal>(
    saved_text(surveys.map(saved_survey), trials.map(saved_trial), latest: latest)
  )
}

fn expect_damaged(text: Str, journal: Journal, loss: Loss?) {
  expect salvage_journal(text) == Salvage { kept: journal, loss }
  expect undamaged(text, salvage_journal) is none
}

test "a sound journal is read whole, with any field that a later version added skipped" {
  numbers = List.filled_by(each(0, 1, 300), i => 300 - i)
  journal = journal_of(numbers, numbers, latest: "7")
  text = json.encode(journal).replace(`"looks"`, each(`"looks"`, `"mood":1,"looks"`))
  expect salvage_journal(text) == Salvage { kept: journal, loss: none }
  expect undamaged(text, salvage_journal) == journal
}

// Some of these would stop a parser that read the whole text in one go.
const junk: List<Text> = [
  "true",
  `"?"`,
  "1e999",
  `"\ud800"`,
  `[{"a":1,"a":2}]`,
  "[".repeat(200) + "]".repeat(200),
]

test "damage to any field of a survey loses that mirage alone, and names it" {
  (at, value) = (each(0..3), junk[each(0..junk.size)])
  numbers = [300, 1, 2]
  others = numbers.filter(number => number != numbers[at])
  var surveys = numbers.map(saved_survey)
  for entry in with_each_field_as(saved_survey(numbers[at]), value) {
    surveys[at] = entry
    text = saved_text(surveys, numbers.map(saved_trial))
    expect_damaged(text, journal_of(others, others), :surveys([numbers[at]]))
  }
}

test "damage to any field of a trial loses that trial alone" {
  for entry in with_each_field_as(saved_trial(2), junk[each(0..junk.size)]) {
    text = saved_text([1, 2].map(saved_survey), [entry, saved_trial(1)])
    expect_damaged(text, journal_of([1, 2], [1]), none)
  }
}

test "damage to the list of trials or to the latest mirage loses only that" {
  text = saved_text([saved_survey(2)], [saved_trial(2)], latest: "301")
  expect_damaged(text, journal_of([2], [2]), none)
  no_list = saved_text([saved_survey(2)], [], latest: "2").replace(`"trials":[]`, `"trials":7`)
  expect_damaged(no_list, journal_of([2], [], latest: "2"), none)
}

test "an entry that isn't a mirage's number and its survey is reported, and displaces no other" {
  (entry, number) = each<(Text, MirageNumber?)>(
    ("[2]", 2),
    (saved_survey(2).replace("26}}]", "26}},0]"), 2),
    (saved_survey(2).replace("[2,\{", "[5,7,\{"), 5),
    (saved_survey(2).replace("[2,\{", "[6,\{"), 6),
    (saved_survey(2).replace("[2,\{", "[1,\{"), none),
    (saved_survey(2).replace("[2,\{", `["2",{`), none),
    (saved_survey(301), none),
    ("[]", none),
    ("null", none),
  )

  surveys: List<Text> = each([entry, saved_survey(1)], [saved_survey(1), entry])
  expect_damaged(saved_text(surveys, [saved_trial(1)]), journal_of([1], [1]), :surveys([number]))
}

fn played(number: MirageNumber, is_answered: Bool) -> Survey {
  var survey = Survey(weather_of(number).blank_air())
  survey.look(4 + number)
  if is_answered { survey.answer(set_puzzle(number), set_puzzle(number).truth) }
  survey
}

// Mirages 1 and 4 are both at noon.
test "a survey whose number became another's doesn't displace it, if either is answered" {
  set_time_limit(2m)
  (is_own_answered, is_stray_answered) = each((true, true), (true, false), (false, true))
  (own, stray) = (played(4, is_own_answered), played(1, is_stray_answered))
  listed: List<Survey> = each([own, stray], [stray, own])
  text = saved_text(listed.map(survey => "[4,{json.encode(survey)}]"), [])
  records = Records<Int> { surveys: Map.of([own], survey => (4, survey)) }
  expect_damaged(text, Journal { records: Flat(records) }, :surveys([none]))
}

test "of two surveys that could be the same mirage's, the first is kept and the other reported" {
  surveys = [saved_survey(1), saved_survey(1).replace("[2,9]", "[2]")]
  expect_damaged(saved_text(surveys, []), journal_of([1], []), :surveys([none]))
}

test "a journal with no list of surveys to read is all lost" {
  sound = saved_text([saved_survey(1)], [saved_trial(1)])
  text = each(
    "[oops",
    "",
    "\{}",
    `{"surveys":null}`,
    sound[..sound.size - 1],
    sound.replace("surveys", "surveyz"),
    sound.replace("trials", "surveys"),
  )

  expect_damaged(text, Journal {}, :everything)
}

test "whichever character is dropped or changed, no survey goes without a word" {
  set_time_limit(2m)
  sound = saved_text([1, 2].map(saved_survey), [saved_trial(1)])
  put = each("", "0", "x", ",", "]", `"`)
  for at in 0..sound.size {
    found = salvage_journal("{sound[..at]}{put}{sound[at + 1..]}")
    expect found.kept.records.value.surveys.size == 2 or found.loss is not none
  }
}

test "the notice gives the mirages' numbers in order, and counts those that have none" {
  (lost, places, outcome): (List<MirageNumber?>, Str, Str) = each(
    ([2], "mirage 2", "it starts"),
    ([2, 2], "mirage 2", "it starts"),
    ([10, 300, 9], "mirages 9, 10 and 300", "they start"),
    ([none], "a mirage whose number is damaged", "it starts"),
    ([none, 4, none], "mirage 4 and on 2 mirages whose numbers are damaged", "they start"),
  )

  expect Loss.surveys(lost).notice()
    == "Your saved progress on {places} couldn't be read, so {outcome} afresh."
}

// The first is at noon and the second at dawn, as mirages 1 and 3 are.
fn codes() -> List<Code> {
  [code_of(pagoda_design()), code_of(pagoda_design(air: warm_dawn()))]
}

fn refiled(entry: Str, code: Code) -> Text { "[{json.encode(code)}{entry[2..]}" }

fn challenge_survey(which: Int) -> Text { refiled(saved_survey(1 + 2 * which), codes()[which]) }

fn challenge_trial(which: Int) -> Text { refiled(saved_trial(1), codes()[which]) }

fn logbook_of(surveys: [Int], trials: [Int]) -> Logbook {
  json.decode<Logbook>(saved_text(surveys.map(challenge_survey), trials.map(challenge_trial)))
}

fn expect_damaged_logbook(text: Str, logbook: Logbook, loss: Loss?) {
  expect salvage_logbook(text) == Salvage { kept: logbook, loss }
  expect undamaged(text, salvage_logbook) is none
}

test "a sound logbook is read whole" {
  logbook = each(Logbook {}, logbook_of([1, 0], [0, 1]))
  expect salvage_logbook(json.encode(logbook)) == Salvage { kept: logbook, loss: none }
  expect undamaged(json.encode(logbook), salvage_logbook) == logbook
}

// The first field is the code, and then there's no telling whose trial to forget.
test "damage to any field of a challenge costs only what holds it" {
  (at, value) = (each(0, 1), junk[each(0..junk.size)])
  for i, entry in with_each_field_as(challenge_survey(at), value) {
    text = saved_text([entry, challenge_survey(1 - at)], [0, 1].map(challenge_trial))
    trials: List<Int> = if i == 0 { [0, 1] } else { [1 - at] }
    expect_damaged_logbook(text, logbook_of([1 - at], trials), :challenges(1))
  }

  for i, entry in with_each_field_as(challenge_trial(at), value) {
    text = saved_text([0, 1].map(challenge_survey), [entry, challenge_trial(1 - at)])
    found = salvage_logbook(text)
    expect found.kept.surveys == logbook_of([0, 1], []).surveys and found.loss is none
    expect codes().map(code => found.kept.trials.has(code)) == [at != 0, at != 1]
  }
}

test "a survey with another challenge's layers is lost, and so is the second of two" {
  stray = each(refiled(saved_survey(2), codes()[0]), challenge_survey(1).replace("[2,9]", "[2]"))
  text = saved_text([challenge_survey(1), stray], [challenge_trial(1)])
  expect_damaged_logbook(text, logbook_of([1], [1]), :challenges(1))
}

test "whichever character of a logbook is dropped or changed, no survey goes without a word" {
  set_time_limit(2m)
  sound = saved_text([0, 1].map(challenge_survey), [challenge_trial(0)])
  put = each("", "0", "x", ",", "]", `"`)
  for at in 0..sound.size {
    found = salvage_logbook("{sound[..at]}{put}{sound[at + 1..]}")
    expect codes().all(code => found.kept.surveys.has(code)) or found.loss is not none
  }
}

test "the notice counts the challenges, or says that all are lost" {
  expect salvage_logbook(saved_text(["[]", "7"], [])).loss?.notice()
    == "Your saved progress on 2 challenges couldn't be read, so they start afresh."
  expect salvage_logbook("[oops").loss?.notice()
    == "Your saved progress on challenges couldn't be read, so each starts afresh."
}
