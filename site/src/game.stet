// The page's state, and the moves that change it.
import ./rules/landmark { Placed }
import ./rules/light { Distance, Eye, eye_near, first_eye, highest_eye, lowest_eye }
import ./rules/scene { Scene }
import ./rules/setter { set_puzzle }
import ./rules/survey { Survey }
import ./rules/weather { MirageNumber, weather_of }

const first_distance: Distance = 8
const ride_meters_a_second = 1.8

pub var number: MirageNumber = 1
pub var notes = Survey(weather_of(1).blank_air())

// The eye is only between two whole meters during a ride, which comes after the answer.
pub var eye_height = F64(first_eye)
pub var is_riding = false

// The place in the lineup that the player is trying out, and the distance that they've given it.
pub var choice: Int? = none
pub var distance: Distance = first_distance

// Where the pole would go, until it has gone.
pub var pole_site: Distance = first_distance

pub live sky = weather_of(@number)
pub live mirage = set_puzzle(@number)
pub live eye = eye_near(@eye_height)
pub live telescope = @notes.telescope(@mirage, @eye)
pub live guess = @choice.map(index => Placed { ..@mirage.lineup[index], distance: @distance })

// After the answer, the lineup is tried out in the true air.
pub live prediction = Scene {
  air: if @notes.is_over() { @mirage.air } else { @notes.model },
  subject: @guess,
  pole: @notes.pole,
}

task ride_the_mast {
  run while @is_riding

  var direction = 1.0, last_frame = await Window.next_frame()
  loop {
    now = await Window.next_frame()
    climb = direction * ride_meters_a_second * min(now - last_frame, 200.0) / 1000.0
    last_frame = now
    @eye_height = (@eye_height + climb).clamp(F64(lowest_eye), F64(highest_eye))
    if @eye_height == F64(highest_eye) { direction = -1.0 }
    if @eye_height == F64(lowest_eye) { direction = 1.0 }
  }
}

pub fn start_ride() { @is_riding = @notes.is_over() }

// This also ends a ride.
pub fn move_eye(to: Eye) {
  @is_riding = false
  @eye_height = F64(to)
}

pub fn choose(index: Int) {
  @choice = index
  if @notes.is_over() { @distance = @mirage.lineup[index].distance }
}

pub fn move_guess(to: Distance) { @distance = to }

pub fn move_pole_site(to: Distance) { @pole_site = to }

pub fn look() { @notes.look(@eye) }

pub fn send_pole() { @notes.send_pole(@pole_site) }

pub fn move_layer(index: Int, meters: F64, degrees: F64) { @notes.move_layer(index, meters, degrees) }

pub fn answer() { @notes.answer(@mirage, @guess else return) }
