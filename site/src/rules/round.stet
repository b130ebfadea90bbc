// One numbered mirage or challenge, as it's played.
import ./design { Design }
import ./weather { MirageNumber }

pub type RoundName = mirage(MirageNumber) | challenge(Design)
