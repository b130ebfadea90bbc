// The page's state, and the moves that change it.
import ./rules/light { Eye, first_eye }
import ./rules/setter { set_puzzle }
import ./rules/survey { Survey }
import ./rules/weather { MirageNumber, weather_of }

pub var number: MirageNumber = 1
pub var eye: Eye = first_eye
pub var notes = Survey(weather_of(1).blank_air())

pub live sky = weather_of(@number)
pub live mirage = set_puzzle(@number)
pub live telescope = @notes.telescope(@mirage, @eye)

pub fn move_eye(to: Eye) { @eye = to }

pub fn look() { @notes.look(@eye) }
