// Reads a saved journal or logbook an entry at a time, so that damage costs only the entry that
// it's in.
import format { Flat }
import json { Json, RawJson }
import ./code { Code }
import ./journal { Journal }
import ./logbook { Logbook }
import ./records { Records }
import ./setter { set_puzzle }
import ./survey { Survey }
import ./trial { Trial }
import ./weather { MirageNumber, Weather, weather_of }

// `surveys` has an item for each one that was lost, which is its mirage if that's known.
pub type Loss = everything | surveys(List<MirageNumber?>) | every_challenge | challenges(count: Int)

pub data Salvage<T> { kept: T, loss: Loss? }

// A saved text, with its parts left unread. Every version of the page has saved `surveys`.
data Outline { surveys: List<RawJson>, trials: RawJson?, latest: RawJson? }
Outline is Json

// As much of one survey or trial as could be read. Its name is a mirage's number, or a code.
data Entry<K, T> { name: K?, value: T? }
type MirageEntry = Entry<MirageNumber, Survey>

// Unlike a code, a number has no check of its own, so two surveys may dispute one.
pub fn salvage_journal(text: Str) -> Salvage<Journal> {
  outline = json.try_decode<Outline>(text)
    else return Salvage { kept: Journal {}, loss: :everything }
  surveys = outline.surveys.map(raw => read_survey<MirageNumber>(raw, number => weather_of(number)))
  (records, lost) = salvage_records(likeliest_first(surveys), outline.trials)
  Salvage {
    kept: Journal {
      records: Flat(Records { surveys: widened(records.surveys), trials: widened(records.trials) }),
      latest: part_as<MirageNumber>(outline.latest) else 1,
    },
    loss: if lost.is_empty() { none } else { :surveys(lost) },
  }
}

pub fn salvage_logbook(text: Str) -> Salvage<Logbook> {
  outline = json.try_decode<Outline>(text)
    else return Salvage { kept: Logbook {}, loss: :every_challenge }
  surveys = outline.surveys.map(raw => read_survey<Code>(raw, code => code.design()?.weather()))
  (records, lost) = salvage_records(surveys, outline.trials)
  Salvage { kept: records, loss: if lost.is_empty() { none } else { :challenges(lost.size) } }
}

// This is none if `salvage` would leave any of the text behind.
pub fn undamaged<T: Json + Equal + Owned>(text: Str, salvage: fn(Str) -> Salvage<T>) -> T? {
  whole = try json.try_decode<T>(text)
  found = salvage(text)
  if found.kept == whole and found.loss is none { whole } else { none }
}

// Gives what's kept, and an item for each survey that's lost, which is its name if that's known.
fn salvage_records<K: Key + Copy + Json + Owned>(
  entries: [Entry<K, Survey>],
  unread_trials: RawJson?,
) -> (Records<K>, List<K?>) {
  (surveys, left_out) = sort_out(entries)

  // If a round still has its survey, an entry that was left out had the wrong name.
  lost = left_out.map(name => if name is some(known) and surveys.has(known) { none } else { name })
  listed = part_as<List<RawJson>>(unread_trials) else []
  var trials = sort_out(listed.map(raw => read_entry<K, Trial>(raw))).0
  trials.retain((name, _) => not lost.has(name))
  (Records { surveys, trials }, lost)
}

// A journal's keys have always been plain Ints.
fn widened<T: Copy>(kept: Map<MirageNumber, T>) -> Map<Int, T> {
  Map.of(kept.entry_list(), (MapEntry { key: number, value }) => (Int(number), value))
}

fn part_as<T: Json>(part: RawJson?) -> T? { json.try_decode<T>((try part).text()) }

fn read_entry<K: Json + Owned, T: Json + Owned>(raw: RawJson) -> Entry<K, T> {
  parts = part_as<List<RawJson>>(raw) else []
  Entry {
    name: part_as<K>(parts.first()),
    value: if parts.size == 2 { part_as<T>(parts[1]) } else { none },
  }
}

// A survey whose layers aren't those of its round's weather is damaged, or is another round's.
fn read_survey<K: Json + Owned + Copy>(
  raw: RawJson,
  weather_for: fn(K) -> Weather?,
) -> Entry<K, Survey> {
  entry = read_entry<K, Survey>(raw)
  (some(name), some(survey)) = (entry.name, entry.value) else return entry
  if weather_for(name) is some(weather) and suits(survey, weather) { return entry }
  Entry { ..entry, value: none }
}

fn suits(survey: Survey, weather: Weather) -> Bool {
  survey.model.layers.map(layer => layer.kind)
    == weather.blank_air().layers.map(layer => layer.kind)
}

// A damaged number can leave one mirage with two surveys, and then an answer shows whose it is.
fn likeliest_first(entries: [MirageEntry]) -> List<MirageEntry> {
  ranked = entries.map(entry => (doubt_about(entry, entries), entry))
  ranked.sorted_by(((doubt, _)) => doubt).map(((_, entry)) => entry)
}

// Setting a puzzle is slow, so that's only done for a number that's disputed.
fn doubt_about(entry: MirageEntry, entries: [MirageEntry]) -> Int {
  (some(number), some(verdict)) = (entry.name, entry.value?.verdict) else return 1
  if entries.count(other => other.name == number) == 1 { return 1 }
  if verdict.truth == set_puzzle(number).truth { 0 } else { 2 }
}

// Gives what's kept under each name, and the name on each entry that's left out.
fn sort_out<K: Key + Copy, T: Copy>(entries: [Entry<K, T>]) -> (Map<K, T>, List<K?>) {
  // No entry goes missing, and what a name gets depends only on the entries that have it.
  claim result.0.size + result.1.size == entries.size
  claim every name: K { identical(result.0.get(name), first_read(entries, name)) }

  var kept = Map<K, T>(), left_out = List<K?>()
  for entry in entries {
    if entry.name is some(name) and entry.value is some(value) and not kept.has(name) {
      kept[name] = value
    } else {
      left_out.push(entry.name)
    }
  }

  (kept, left_out)
}

spec fn first_read<K: Key + Copy, T: Copy>(entries: [Entry<K, T>], name: K) -> T? {
  entries.first_where(entry => entry.name == name and entry.value is not none)?.value
}

pub fn Loss.notice(self) -> Text {
  match self {
    :everything => "Your saved progress couldn't be read, so every mirage starts afresh."
    :surveys(lost) => notice_of_mirages(lost)
    :every_challenge => "Your saved progress on challenges couldn't be read, so each starts afresh."
    :challenges(1) => "Your saved progress on a challenge couldn't be read, so it starts afresh."
    :challenges(count) =>
      "Your saved progress on {count} challenges couldn't be read, so they start afresh."
  }
}

fn notice_of_mirages(lost: [MirageNumber?]) -> Text {
  known = Set.of(lost.filter_map(number => number))
  numbers = known.keys().sorted().map(number => "{number}")
  unknown = lost.count(number => number is none)
  var places = List<Text>()
  match numbers {
    [] => {}
    [only] => places.push("mirage {only}")
    [.., last] => places.push("mirages {numbers[..numbers.size - 1].join(", ")} and {last}")
  }

  if unknown == 1 { places.push("a mirage whose number is damaged") }
  if unknown > 1 { places.push("{unknown} mirages whose numbers are damaged") }
  outcome = if numbers.size + unknown == 1 { "it starts" } else { "they start" }
  "Your saved progress on {places.join(" and on ")} couldn't be read, so {outcome} afresh."
}
