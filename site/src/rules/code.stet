// The code in a challenge's link. It's scrambled against a glance, and not against code-breaking.
//
// Links and saved progress have only the code, so it must never change. This draws only by `below`,
// which Stet keeps the same in every release.
import json { Json }
import random
import ./air { Air, Kind, Layer }
import ./design { Design, shortest }
import ./footings { Footing }
import ./landmark { Landmark, Placed }
import ./light { Distance }
import ./towers { Tower }

// This may be any text, since it comes from an address.
pub data Code { text: Text }
Code is Json

const alphabet = "abcdefghijklmnopqrstuvwxyz234567"

// A code has four letters for a key, ten for the design's digits under that key's mask, and one to
// check them. The key comes from the whole design, so similar scenes don't get similar codes.
pub fn code_of(made: Design) -> Code {
  var rng = random.new(made.seed())
  key = List.filled_by(4, _ => rng.below(32))
  (digits, mask) = (made.digits(), mask_of(key))
  body = key + List.filled_by(10, i => (digits[i] + mask[i]) % 32)
  var text = ""
  for digit in body + [body.sum() % 32] { text.push(alphabet[digit]) }
  Code { text }
}

fn mask_of(key: [Int]) -> List<Int> {
  var rng = random.new(((key[0] * 32 + key[1]) * 32 + key[2]) * 32 + key[3])
  List.filled_by(10, _ => rng.below(32))
}

// This is none unless it's a design's code, to the letter.
pub fn Code.design(self) -> Design? {
  claim if result is some(made) { code_of(made) == self }

  letters = @text.bytes.filter_map(letter => alphabet.bytes.find(letter))
  if letters.size != 15 { return none }
  mask = mask_of(letters[..4])
  made = try design_from(List.filled_by(10, i => (letters[4 + i] + 32 - mask[i]) % 32))
  if code_of(made) == self { made } else { none }
}

// This undoes `Design.digits`.
fn design_from(digits: [Int]) -> Design? {
  var layers = List<Layer>()
  for at in 4..10 by 2 {
    if digits[at] == 0 { break }
    kind: Kind = if at == 4 { :ground } else { :aloft }
    layers.push(
      try Layer.checked(kind, kind.lowest + digits[at] - 1, kind.coolest + digits[at + 1])
    )
  }

  (tower, footing) = (try Tower.all.get(digits[0]), try Footing.all.get(digits[1]))
  landmark = Landmark { tower, footing, height: shortest + digits[2] }
  Design.checked(Air { layers }, Placed { landmark, distance: try Distance.of(digits[3]) })
}
