// The page's state, and the moves that change it.
import router
import ./progress
import ./rules/challenge { set_challenge }
import ./rules/code { Code }
import ./rules/design { Design }
import ./rules/landmark { Placed }
import ./rules/light { Distance, Eye, every_eye, eye_near, first_eye, highest_eye, lowest_eye }
import ./rules/mirage_kind { marks_for }
import ./rules/puzzle { Puzzle }
import ./rules/records { Move }
import ./rules/round { RoundName }
import ./rules/scene { Scene }
import ./rules/setter { set_puzzle }
import ./rules/trial { Trial }
import ./rules/weather { MirageNumber, weather_of }
import ./workshop

const ride_meters_a_second = 1.8

pub type Place = mirage(MirageNumber) | workshop | challenge(Design) | bad_link

var mast_height = F64(first_eye)
pub var is_riding = false

live asked_for = MirageNumber.of(router.query("mirage")?.to_int() else 0)
live asked_code = code_in_address()
live linked = challenge_for(@asked_code)

pub live journal = progress.journal
live number = @asked_for else @journal.latest

pub live place: Place = if workshop.is_open {
  :workshop
} else if @linked is some((design, _)) {
  :challenge(design)
} else if @asked_code is not none {
  :bad_link
} else {
  :mirage(@number)
}

// The round that's being played, which is either a challenge or a numbered mirage.
pub live puzzle = @linked?.1 else set_puzzle(@number)

live round_name: RoundName = if @place is :challenge(design) {
  :challenge(design)
} else {
  :mirage(@number)
}

live saved = progress.of(@round_name)
pub live survey = @saved.survey
pub live trial = @saved.trial.within(@puzzle.lineup)
pub live guess = @trial.guess()
pub live prediction = @survey.prediction(@puzzle, @guess)

// The mast and the telescope serve the workshop too.
pub live weather = match @place {
  :workshop => workshop.design.weather()
  :challenge(design) => design.weather()
  else => weather_of(@number)
}

pub live eye = if workshop.is_open { workshop.bench.eye } else { eye_near(@mast_height) }

// What the telescope is given at each height, from the lowest up. The marks come from nothing else,
// so they wait for a look or the answer as the picture does.
live scenes = every_eye.map(height => {
  if workshop.is_open { some(workshop.bench.scene()) } else { @survey.telescope(@puzzle, height) }
})

// The pole changes no mark, so dragging it needn't trace all 16 heights again.
live scenes_without_pole = @scenes.map(scene => scene.map(shown => Scene { ..shown, pole: none }))

pub live marks = marks_for(@scenes_without_pole)
pub live telescope = @scenes[@eye - lowest_eye]
pub live mirage_kind = @marks[@eye - lowest_eye]

live are_looks_free = workshop.is_open or @survey.is_over()

// The eye is only between two whole meters during a ride.
pub live eye_height = if @is_riding and @are_looks_free { @mast_height } else { F64(@eye) }

// The address always names the mirage, so that it can be sent to a friend.
task complete_address {
  run while @place is :mirage(_) and @asked_for is none

  router.replace("?mirage={@number}")
}

task start_afresh {
  restart on @place

  Window.scroll("html", 0, 0)
  @is_riding = false
  @mast_height = F64(first_eye)
}

task ride_the_mast {
  run while @is_riding

  var direction = 1.0, last_frame = await Window.next_frame()
  loop {
    now = await Window.next_frame()
    climb = direction * ride_meters_a_second * min(now - last_frame, 200.0) / 1000.0
    last_frame = now
    @mast_height = (@mast_height + climb).clamp(F64(lowest_eye), F64(highest_eye))
    workshop.move_eye(eye_near(@mast_height))
    if @mast_height == F64(highest_eye) { direction = -1.0 }
    if @mast_height == F64(lowest_eye) { direction = 1.0 }
  }
}

// A link that was cut short may have lost even the end of the word before its code.
fn code_in_address() -> Code? {
  if router.query("challenge") is some(text) { return Code { text } }
  query = try router.url.cut('?').1
  if not query.is_empty() and "challenge".starts_with(query) { Code { text: "" } } else { none }
}

fn challenge_for(code: Code?) -> (Design, Puzzle)? {
  design = try (try code).design()
  (design, set_challenge(design) catch _ { return none })
}

fn save(move: Move) {
  if @place is :mirage(_) | :challenge(_) { progress.save(@round_name, move) }
}

pub fn start_ride() {
  @mast_height = F64(@eye)
  @is_riding = @are_looks_free
}

// This also ends a ride.
pub fn move_eye(to: Eye) {
  @is_riding = false
  @mast_height = F64(to)
  workshop.move_eye(to)
}

// An entry's own distance is a secret until the answer.
pub fn choose(entry: Placed) {
  distance = if @survey.is_over() { entry.distance } else { @trial.distance }
  keep_trial(Trial { ..@trial, pick: entry.landmark, distance })
}

pub fn move_guess(to: Distance) { keep_trial(Trial { ..@trial, distance: to }) }

pub fn move_pole_site(to: Distance) { keep_trial(Trial { ..@trial, pole_site: to }) }

fn keep_trial(changed: Trial) { save(:try_out(changed)) }

pub fn look() { save(:look(@eye)) }

pub fn send_pole() { save(:send_pole(@trial.pole_site)) }

pub fn move_layer(index: Int, meters: F64, degrees: F64) {
  // Most of a drag's moves are too small to change anything, and needn't be saved.
  layer = @survey.model.layers.get(index) else return
  if layer.moved_to(meters, degrees) == layer { return }
  save(:move_layer(index, meters, degrees))
}

pub fn answer() { save(:answer(@puzzle, @guess else return)) }
