// Reads a saved journal or logbook an entry at a time, so that damage costs only the entry that
// it's in.
import json { Json, RawJson }
import ./code { Code }
import ./journal { Journal }
import ./logbook { Logbook }
import ./setter { set_puzzle }
import ./survey { Survey }
import ./trial { Trial }
import ./weather { MirageNumber, Weather, weather_of }

// `surveys` has an item for each one that was lost, which is its mirage if that's known.
pub type Loss = everything | surveys(List<MirageNumber?>) | every_challenge | challenges(count: Int)

pub data Salvage<T> { journal: T, loss: Loss? }

// A journal's text, with its parts left unread. Every version of the page has saved `surveys`.
data Outline { surveys: List<RawJson>, trials: RawJson?, latest: RawJson? }
Outline is Json

// As much of one survey or trial as could be read. Its name is a mirage's number, or a code.
data Entry<K, T> { name: K?, value: T? }
type MirageEntry = Entry<MirageNumber, Survey>

pub fn salvage(text: Str) -> Salvage<Journal> {
  outline = json.try_decode<Outline>(text)
    else return Salvage { journal: Journal {}, loss: :everything }
  (surveys, left_out) = sort_out(likeliest_first(outline.surveys.map(read_survey)))

  // If a mirage still has its survey, an entry that was left out had the wrong number.
  lost = left_out.map(number => if number is some(n) and surveys.has(n) { none } else { number })
  listed = part_as<List<RawJson>>(outline.trials) else []
  var trials = sort_out(listed.map(raw => read_entry<MirageNumber, Trial>(raw))).0
  trials.retain((number, _) => not lost.has(number))
  Salvage {
    journal: Journal {
      surveys: widened(surveys),
      trials: widened(trials),
      latest: part_as<MirageNumber>(outline.latest) else 1,
    },
    loss: if lost.is_empty() { none } else { :surveys(lost) },
  }
}

// A journal's keys have always been plain Ints.
fn widened<T: Copy>(kept: Map<MirageNumber, T>) -> Map<Int, T> {
  Map.of(kept.entry_list(), (MapEntry { key: number, value }) => (Int(number), value))
}

// This is none if any of the text would be left behind.
pub fn undamaged(text: Str) -> Journal? {
  whole = try json.try_decode<Journal>(text)
  if salvage(text) == (Salvage { journal: whole, loss: none }) { whole } else { none }
}

pub fn salvage_logbook(text: Str) -> Salvage<Logbook> {
  outline = json.try_decode<Outline>(text)
    else return Salvage { journal: Logbook {}, loss: :every_challenge }
  (surveys, left_out) = sort_out(outline.surveys.map(read_challenge))
  listed = part_as<List<RawJson>>(outline.trials) else []
  var trials = sort_out(listed.map(raw => read_entry<Code, Trial>(raw))).0
  trials.retain((code, _) => surveys.has(code) or not left_out.has(code))
  Salvage {
    journal: Logbook { surveys, trials },
    loss: if left_out.is_empty() { none } else { :challenges(left_out.size) },
  }
}

pub fn undamaged_logbook(text: Str) -> Logbook? {
  whole = try json.try_decode<Logbook>(text)
  if salvage_logbook(text) == (Salvage { journal: whole, loss: none }) { whole } else { none }
}

fn part_as<T: Json>(part: RawJson?) -> T? { json.try_decode<T>((try part).text()) }

fn read_entry<K: Json + Owned, T: Json + Owned>(raw: RawJson) -> Entry<K, T> {
  parts = part_as<List<RawJson>>(raw) else []
  Entry {
    name: part_as<K>(parts.first()),
    value: if parts.size == 2 { part_as<T>(parts[1]) } else { none },
  }
}

// A survey whose layers aren't those of its mirage's weather is damaged, or is another mirage's.
fn read_survey(raw: RawJson) -> MirageEntry {
  entry = read_entry<MirageNumber, Survey>(raw)
  (some(number), some(survey)) = (entry.name, entry.value) else return entry
  if suits(survey, weather_of(number)) { entry } else { Entry { ..entry, value: none } }
}

// A code has its own check, so damage can't make it another challenge's.
fn read_challenge(raw: RawJson) -> Entry<Code, Survey> {
  entry = read_entry<Code, Survey>(raw)
  (some(code), some(survey)) = (entry.name, entry.value) else return entry
  if code.design() is some(design) and suits(survey, design.weather()) { return entry }
  Entry { ..entry, value: none }
}

fn suits(survey: Survey, weather: Weather) -> Bool {
  survey.model.layers.map(layer => layer.kind)
    == weather.blank_air().layers.map(layer => layer.kind)
}

// A damaged number can leave one mirage with two surveys, and then an answer shows whose it is.
fn likeliest_first(entries: [MirageEntry]) -> List<MirageEntry> {
  ranked = entries.map(entry => (doubt_about(entry, entries), entry))
  ranked.sorted_by(((doubt, _)) => doubt).map(((_, entry)) => entry)
}

// Setting a puzzle is slow, so that's only done for a number that's disputed.
fn doubt_about(entry: MirageEntry, entries: [MirageEntry]) -> Int {
  (some(number), some(verdict)) = (entry.name, entry.value?.verdict) else return 1
  if entries.count(other => other.name == number) == 1 { return 1 }
  if verdict.truth == set_puzzle(number).truth { 0 } else { 2 }
}

// Gives what's kept under each name, and the name on each entry that's left out.
fn sort_out<K: Key + Copy, T: Copy>(entries: [Entry<K, T>]) -> (Map<K, T>, List<K?>) {
  // No entry goes missing, and what a name gets depends only on the entries that have it.
  claim result.0.size + result.1.size == entries.size
  claim every name: K { identical(result.0.get(name), first_read(entries, name)) }

  var kept = Map<K, T>(), left_out = List<K?>()
  for entry in entries {
    if entry.name is some(name) and entry.value is some(value) and not kept.has(name) {
      kept[name] = value
    } else {
      left_out.push(entry.name)
    }
  }

  (kept, left_out)
}

spec fn first_read<K: Key + Copy, T: Copy>(entries: [Entry<K, T>], name: K) -> T? {
  entries.first_where(entry => entry.name == name and entry.value is not none)?.value
}

pub fn Loss.notice(self) -> Text {
  match self {
    :everything => "Your saved progress couldn't be read, so every mirage starts afresh."
    :surveys(lost) => notice_of_mirages(lost)
    :every_challenge => "Your saved progress on challenges couldn't be read, so each starts afresh."
    :challenges(1) => "Your saved progress on a challenge couldn't be read, so it starts afresh."
    :challenges(count) =>
      "Your saved progress on {count} challenges couldn't be read, so they start afresh."
  }
}

fn notice_of_mirages(lost: [MirageNumber?]) -> Text {
  known = Set.of(lost.filter_map(number => number))
  numbers = known.keys().sorted().map(number => "{number}")
  unknown = lost.count(number => number is none)
  var places = List<Text>()
  match numbers {
    [] => {}
    [only] => places.push("mirage {only}")
    [.., last] => places.push("mirages {numbers[..numbers.size - 1].join(", ")} and {last}")
  }

  if unknown == 1 { places.push("a mirage whose number is damaged") }
  if unknown > 1 { places.push("{unknown} mirages whose numbers are damaged") }
  outcome = if numbers.size + unknown == 1 { "it starts" } else { "they start" }
  "Your saved progress on {places.join(" and on ")} couldn't be read, so {outcome} afresh."
}
