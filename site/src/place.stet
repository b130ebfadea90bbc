// Where the player is. The address settles that, and other files ask only `current`.
import router
import ./progress
import ./rules/challenge { set_challenge }
import ./rules/code { Code }
import ./rules/puzzle { Puzzle }
import ./rules/round { RoundName }
import ./rules/setter { set_puzzle }
import ./rules/weather { MirageNumber }

pub type Place = round(name: RoundName, puzzle: Puzzle) | workshop | bad_link

live asked_number = MirageNumber.of(router.query("mirage")?.to_int() else 0)
live number = @asked_number else progress.journal.latest
live asked_code = code_in_address()

// Setting a puzzle is slow, so each of these is only worked out when its own number or code
// changes.
live mirage = Place.round(:mirage(@number), set_puzzle(@number))
live challenge = @asked_code.map(code => place_for(code))

pub live current: Place = if router.query("workshop") is not none {
  :workshop
} else {
  @challenge else @mirage
}

// The address always names the mirage, so that it can be sent to a friend.
task complete_address {
  run while @current is :round(:mirage(_), _) and @asked_number is none

  router.replace("?mirage={@number}")
}

task scroll_to_top {
  restart on @current

  Window.scroll("html", 0, 0)
}

// A link that was cut short may have lost even the end of the word before its code.
fn code_in_address() -> Code? {
  if router.query("challenge") is some(text) { return Code { text } }
  query = try router.url.cut('?').1
  if not query.is_empty() and "challenge".starts_with(query) { Code { text: "" } } else { none }
}

fn place_for(code: Code) -> Place {
  design = code.design() else return :bad_link
  puzzle = set_challenge(design) catch _ { return :bad_link }
  :round(:challenge(design), puzzle)
}
