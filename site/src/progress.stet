// The player's saved progress. No other file knows that mirages and challenges are stored apart.
import json { Json }
import storage
import widgets/toasts
import ./rules/code { code_of }
import ./rules/journal { Journal }
import ./rules/logbook { Logbook }
import ./rules/records { Move, Progress }
import ./rules/round { RoundName }
import ./rules/salvage { Salvage, salvage_journal, salvage_logbook, undamaged }

const journal_key = "journal"
const logbook_key = "challenges"

live journal_text = salvager(journal_key, Journal {}, salvage_journal)
live logbook_text = salvager(logbook_key, Logbook {}, salvage_logbook)

// A slot keeps aside any text that it refused. So these refuse damaged text, and fall back on the
// salvage. Each names its key here, so that `stet accept` records it.
live journal_slot = storage.slot(
  journal_key,
  @journal_text.salvaged.kept,
  from_text: text => undamaged(text, salvage_journal),
)

live logbook_slot = storage.slot(
  logbook_key,
  @logbook_text.salvaged.kept,
  from_text: text => undamaged(text, salvage_logbook),
)

pub live journal = @journal_slot.value

pub fn of(name: RoundName) -> Progress {
  match name {
    :mirage(number) => @journal.progress_of(number)
    :challenge(design) => @logbook_slot.value.progress_of(code_of(design), design.weather())
  }
}

pub fn save(name: RoundName, move: Move) {
  match name {
    :mirage(number) => @journal_text.saving(() => @journal_slot.change(it => it.play(number, move)))
    :challenge(design) => @logbook_text.saving(() => {
      @logbook_slot.change(it => it.play(code_of(design), design.weather(), move))
    })
  }
}

pub fn tell_of_losses() {
  @journal_text.tell_of_loss()
  @logbook_text.tell_of_loss()
}

// Follows the text that's saved under `key`, and tells of any survey that's lost from it.
helper salvager<T: Json + Copy + Owned>(key: Str, blank: T, read: fn(Str) -> Salvage<T>) {
  // The text as this tab last read or saved it, and what it salvaged when it last read it.
  var known_text = stored_text()
  pub var salvaged = read(@known_text)
  live other_tabs = storage.watch(key, on.outside_change: salvage_if_changed())

  fn stored_text() -> Text { Storage.get(:local, key) else json.encode(blank) }

  fn salvage_if_changed() {
    text = stored_text()
    if text == @known_text { return }
    @known_text = text
    @salvaged = read(text)
    tell_of_loss()
  }

  // This can't take the slot itself, which would keep the fallback that it had before the salvage.
  pub fn saving(write: fn()) {
    // The text may have been damaged without this tab hearing of it.
    salvage_if_changed()
    write()
    @known_text = stored_text()
  }

  pub fn tell_of_loss() {
    if @salvaged.loss is some(loss) { toasts.show(loss.notice(), kind: :warning, duration: 0s) }
  }
}
