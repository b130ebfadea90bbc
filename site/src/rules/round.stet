// One numbered mirage or challenge, as it's being played.
import ./design { Design }
import ./puzzle { Puzzle }
import ./scene { Scene }
import ./survey { Survey }
import ./trial { Trial }
import ./weather { MirageNumber, Weather, weather_of }

pub type RoundName = mirage(MirageNumber) | challenge(Design)

pub data Round { name: RoundName, puzzle: Puzzle, survey: Survey, trial: Trial }

pub fn Round.weather(self) -> Weather {
  match @name {
    :mirage(number) => weather_of(number)
    :challenge(design) => design.weather()
  }
}

pub fn Round.prediction(self) -> Scene { @survey.prediction(@puzzle, @trial.guess()) }
