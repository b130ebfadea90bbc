// The page's state, and the moves that change it.
import ./rules/landmark { Placed }
import ./rules/light { Distance, Eye, first_eye, nearest }
import ./rules/scene { Scene }
import ./rules/setter { set_puzzle }
import ./rules/survey { Survey }
import ./rules/weather { MirageNumber, weather_of }

pub var number: MirageNumber = 1
pub var eye: Eye = first_eye

// The place in the lineup that the player is trying out, and the distance that they've given it.
pub var choice: Int? = none
pub var distance: Distance = nearest

// Where the pole would go, until it has gone.
pub var pole_site: Distance = 8

pub var notes = Survey(weather_of(1).blank_air())

pub live sky = weather_of(@number)
pub live mirage = set_puzzle(@number)
pub live telescope = @notes.telescope(@mirage, @eye)
pub live guess = @choice.map(index => Placed { ..@mirage.lineup[index], distance: @distance })
pub live prediction = Scene { air: @notes.model, subject: @guess, pole: @notes.pole }

pub fn choose(index: Int) { @choice = index }

pub fn move_guess(to: Distance) { @distance = to }

pub fn move_eye(to: Eye) { @eye = to }

pub fn look() { @notes.look(@eye) }

pub fn move_layer(index: Int, meters: F64, degrees: F64) {
  @notes.move_layer(index, meters, degrees)
}

pub fn move_pole_site(to: Distance) { @pole_site = to }

pub fn send_pole() { @notes.send_pole(@pole_site) }
