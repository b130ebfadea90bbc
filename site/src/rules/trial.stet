// What the player is trying out on one mirage. Unlike a survey, it can always be changed.
import json { Json }
import ./landmark { Landmark, Placed }
import ./light { Distance }
import ./pole { first_pole_site }

// `pole_site` is where the pole would go, until it has gone.
pub data Trial {
  pick: Landmark? = none,
  distance: Distance = 12,
  pole_site: Distance = first_pole_site,
}

Trial is Json

pub fn Trial.guess(self) -> Placed? {
  @pick.map(landmark => Placed { landmark, distance: @distance })
}

// A pick that isn't in the lineup can only have come from a damaged journal.
pub fn Trial.within(self, lineup: [Placed]) -> Trial {
  if @pick is none or lineup.any(entry => entry.landmark == @pick) { self } else { Trial {} }
}
