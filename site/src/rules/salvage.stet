// Reads a saved journal an entry at a time, so that damage costs only the entry that it's in.
import json { Json, RawJson }
import ./journal { Journal }
import ./setter { set_puzzle }
import ./survey { Survey }
import ./trial { Trial }
import ./weather { MirageNumber, weather_of }

// `surveys` has an item for each one that was lost, which is its mirage if that's known.
pub type Loss = everything | surveys(List<MirageNumber?>)

pub data Salvage { journal: Journal, loss: Loss? }

// A journal's text, with its parts left unread. Every version of the page has saved `surveys`.
data Outline { surveys: List<RawJson>, trials: RawJson?, latest: RawJson? }
Outline is Json

// As much of one mirage's survey or trial as could be read.
data Entry<T> { number: MirageNumber?, value: T? }

pub fn salvage(text: Str) -> Salvage {
  outline = json.try_decode<Outline>(text)
    else return Salvage { journal: Journal {}, loss: :everything }
  (surveys, left_out) = sort_out(likeliest_first(outline.surveys.map(read_survey)))

  // If a mirage still has its survey, an entry that was left out had the wrong number.
  lost = left_out.map(number => if number is some(n) and surveys.has(n) { none } else { number })
  listed = part_as<List<RawJson>>(outline.trials) else []
  var trials = sort_out(listed.map(raw => read_entry<Trial>(raw))).0
  trials.retain((number, _) => not lost.has(MirageNumber.of(number)))
  Salvage {
    journal: Journal { surveys, trials, latest: part_as<MirageNumber>(outline.latest) else 1 },
    loss: if lost.is_empty() { none } else { :surveys(lost) },
  }
}

// This is none if any of the text would be left behind.
pub fn undamaged(text: Str) -> Journal? {
  whole = try json.try_decode<Journal>(text)
  if salvage(text) == (Salvage { journal: whole, loss: none }) { whole } else { none }
}

fn part_as<T: Json>(part: RawJson?) -> T? { json.try_decode<T>((try part).text()) }

fn read_entry<T: Json + Owned>(raw: RawJson) -> Entry<T> {
  parts = part_as<List<RawJson>>(raw) else []
  Entry {
    number: part_as<MirageNumber>(parts.first()),
    value: if parts.size == 2 { part_as<T>(parts[1]) } else { none },
  }
}

// A survey whose layers aren't those of its mirage's weather is damaged, or is another mirage's.
fn read_survey(raw: RawJson) -> Entry<Survey> {
  entry = read_entry<Survey>(raw)
  (some(number), some(notes)) = (entry.number, entry.value) else return entry
  kinds = weather_of(number).blank_air().layers.map(layer => layer.kind)
  if notes.model.layers.map(layer => layer.kind) == kinds { return entry }
  Entry { number, value: none }
}

// A damaged number can leave one mirage with two surveys, and then an answer shows whose it is.
fn likeliest_first(entries: [Entry<Survey>]) -> List<Entry<Survey>> {
  ranked = entries.map(entry => (doubt_about(entry, entries), entry))
  ranked.sorted_by(((doubt, _)) => doubt).map(((_, entry)) => entry)
}

// Setting a puzzle is slow, so that's only done for a number that's disputed.
fn doubt_about(entry: Entry<Survey>, entries: [Entry<Survey>]) -> Int {
  (some(number), some(ruling)) = (entry.number, entry.value?.verdict) else return 1
  if entries.count(other => other.number == number) == 1 { return 1 }
  if ruling.truth == set_puzzle(number).truth { 0 } else { 2 }
}

// Gives what's kept for each mirage, and the number on each entry that's left out.
fn sort_out<T: Copy>(entries: [Entry<T>]) -> (Map<Int, T>, List<MirageNumber?>) {
  // No entry goes missing, and what a mirage gets depends only on the entries with its number.
  claim result.0.size + result.1.size == entries.size
  claim every number: MirageNumber { identical(result.0.get(number), first_read(entries, number)) }

  var kept = Map<Int, T>(), left_out = List<MirageNumber?>()
  for entry in entries {
    if entry.number is some(number) and entry.value is some(value) and not kept.has(number) {
      kept[number] = value
    } else {
      left_out.push(entry.number)
    }
  }

  (kept, left_out)
}

spec fn first_read<T: Copy>(entries: [Entry<T>], number: MirageNumber) -> T? {
  entries.first_where(entry => entry.number == number and entry.value is not none)?.value
}

pub fn Loss.notice(self) -> Text {
  :surveys(lost) =
    self else return "Your saved progress couldn't be read, so every mirage starts afresh."
  known = Set.of(lost.filter_map(number => number))
  numbers = known.keys().sorted().map(number => "{number}")
  unknown = lost.count(number => number is none)
  var places = List<Text>()
  match numbers {
    [] => {}
    [only] => places.push("mirage {only}")
    [.., last] => places.push("mirages {numbers[..numbers.size - 1].join(", ")} and {last}")
  }

  if unknown == 1 { places.push("a mirage whose number is damaged") }
  if unknown > 1 { places.push("{unknown} mirages whose numbers are damaged") }
  outcome = if numbers.size + unknown == 1 { "it starts" } else { "they start" }
  "Your saved progress on {places.join(" and on ")} couldn't be read, so {outcome} afresh."
}
