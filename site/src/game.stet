// The page's state, and the moves that change it.
import json
import router
import storage
import widgets/toasts
import ./rules/journal { Journal }
import ./rules/landmark { Placed }
import ./rules/light { Distance, Eye, eye_near, first_eye, highest_eye, lowest_eye }
import ./rules/salvage { salvage, undamaged }
import ./rules/setter { set_puzzle }
import ./rules/trial { Trial }
import ./rules/weather { MirageNumber, weather_of }
import ./workshop

const journal_key = "journal"
const ride_meters_a_second = 1.8

pub type Place = mirage(MirageNumber) | workshop

var mast_height = F64(first_eye)
pub var is_riding = false

// The journal's text as this tab last read or saved it, and what it salvaged when it last read it.
var known_text = stored_text()
var salvaged = salvage(@known_text)

// A slot keeps aside any text that it refused. So this one refuses a damaged journal, and falls
// back on the salvage.
live saved = storage.slot(journal_key, @salvaged.journal, from_text: undamaged)
live other_tabs = storage.watch(journal_key, on.outside_change: salvage_if_changed())
live asked_for = MirageNumber.of(router.query("mirage")?.to_int() else 0)

pub live book = @saved.value
pub live number = @asked_for else @book.latest
pub live place: Place = if workshop.is_open { :workshop } else { :mirage(@number) }
pub live notes = @book.survey_of(@number)
pub live trial = @book.trial_of(@number).within(@mirage.lineup)
pub live mirage = set_puzzle(@number)
pub live guess = @trial.guess()
pub live prediction = @notes.prediction(@mirage, @guess)

// The mast and the telescope serve the workshop too.
pub live sky = if workshop.is_open { workshop.made.sky() } else { weather_of(@number) }
pub live eye = if workshop.is_open { workshop.settings.eye } else { eye_near(@mast_height) }

pub live telescope = if workshop.is_open {
  some(workshop.settings.scene())
} else {
  @notes.telescope(@mirage, @eye)
}

live are_looks_free = workshop.is_open or @notes.is_over()

// The eye is only between two whole meters during a ride.
pub live eye_height = if @is_riding and @are_looks_free { @mast_height } else { F64(@eye) }

// The address always names the mirage, so that it can be sent to a friend.
task complete_address {
  run while @place is :mirage(_) and @asked_for is none

  router.replace("?mirage={@number}")
}

task tell_on_opening { tell_of_loss() }

task start_afresh {
  restart on @place

  Window.scroll("html", 0, 0)
  @is_riding = false
  @mast_height = F64(first_eye)
}

task ride_the_mast {
  run while @is_riding

  var direction = 1.0, last_frame = await Window.next_frame()
  loop {
    now = await Window.next_frame()
    climb = direction * ride_meters_a_second * min(now - last_frame, 200.0) / 1000.0
    last_frame = now
    @mast_height = (@mast_height + climb).clamp(F64(lowest_eye), F64(highest_eye))
    workshop.move_eye(eye_near(@mast_height))
    if @mast_height == F64(highest_eye) { direction = -1.0 }
    if @mast_height == F64(lowest_eye) { direction = 1.0 }
  }
}

fn stored_text() -> Text {
  Storage.get(:local, journal_key) else json.encode(Journal {})
}

fn salvage_if_changed() {
  text = stored_text()
  if text == @known_text { return }
  @known_text = text
  @salvaged = salvage(text)
  tell_of_loss()
}

fn tell_of_loss() {
  if @salvaged.loss is some(loss) { toasts.show(loss.notice(), kind: :warning, duration: 0s) }
}

fn save(change: pure fn(edit Journal)) {
  // The text may have been damaged without this tab hearing of it.
  salvage_if_changed()
  @saved.change(change)
  @known_text = stored_text()
}

pub fn start_ride() {
  @mast_height = F64(@eye)
  @is_riding = @are_looks_free
}

// This also ends a ride.
pub fn move_eye(to: Eye) {
  @is_riding = false
  @mast_height = F64(to)
  workshop.move_eye(to)
}

// An entry's own distance is a secret until the answer.
pub fn choose(entry: Placed) {
  distance = if @notes.is_over() { entry.distance } else { @trial.distance }
  keep_trial(Trial { ..@trial, pick: entry.landmark, distance })
}

pub fn move_guess(to: Distance) { keep_trial(Trial { ..@trial, distance: to }) }

pub fn move_pole_site(to: Distance) { keep_trial(Trial { ..@trial, pole_site: to }) }

fn keep_trial(changed: Trial) {
  current = @number
  save(it => it.keep_trial(current, changed))
}

pub fn look() {
  (current, height) = (@number, @eye)
  save(it => it.open(current).look(height))
}

pub fn send_pole() {
  (current, site) = (@number, @trial.pole_site)
  save(it => it.open(current).send_pole(site))
}

pub fn move_layer(index: Int, meters: F64, degrees: F64) {
  // Most of a drag's moves are too small to change anything, and needn't be saved.
  layer = @notes.model.layers.get(index) else return
  if layer.moved_to(meters, degrees) == layer { return }
  current = @number
  save(it => it.open(current).move_layer(index, meters, degrees))
}

pub fn answer() {
  (current, asked, placed) = (@number, @mirage, @guess else return)
  save(it => it.open(current).answer(asked, placed))
}
