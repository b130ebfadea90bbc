// The code in a challenge's link. It's scrambled against a glance, and not against code-breaking.
//
// Links and saved progress have only the code, so it must never change. This draws only by `below`,
// which Stet keeps the same in every release.
import json { Json }
import random
import ./air { Air, LayerKind, Layer }
import ./design { Design, shortest }
import ./footings { Footing }
import ./landmark { Landmark, Placed }
import ./light { Distance }
import ./towers { Tower }

// This may be any text, since it comes from an address.
pub data Code { text: Text }
Code is Json

// A code has four letters for a key, ten for the design's digits under that key's mask, and one to
// check them. The key comes from the whole design, so similar scenes don't get similar codes.
pub fn code_of(design: Design) -> Code {
  claim unmasked(result) == design.digits()
  claim is_sound(result)

  var rng = random.new(design.seed())
  key: List<Int> = [rng.below(32), rng.below(32), rng.below(32), rng.below(32)]
  (digits, mask) = (design.digits(), mask_of(key[0], key[1], key[2], key[3]))
  body = key + List.filled_by(10, i => (digits[i] + mask[i]) % 32)
  spelled(body + [body.sum() % 32])
}

fn mask_of(a: Int, b: Int, c: Int, d: Int) -> List<Int> {
  claim result.size == 10 and every digit in result { 0 <= digit < 32 }

  var rng = random.new(((a * 32 + b) * 32 + c) * 32 + d)
  var mask = List<Int>()
  for _ in 0..10 { mask.push(rng.below(32)) }
  mask
}

fn spelled(digits: [Int]) -> Code {
  require every digit in digits { 0 <= digit < 32 }
  claim result.text.size == digits.size
  claim every i in 0..digits.size { result.text[i] is 'a'..='z' | '2'..='7' }
  claim every i, digit in digits { digit_for(result.text[i]) == digit }

  var text = ""
  for digit in digits {
    text.push(u8(if digit < 26 { 'a' + digit } else { '2' + digit - 26 }))
  }

  Code { text }
}

fn digit_for(letter: u8) -> Int {
  (if letter >= 'a' { Int(letter) - 'a' } else { Int(letter) - '2' + 26 }).floor_mod(32)
}

fn unmasked(code: Code) -> List<Int>? {
  text = code.text
  if text.size != 15 { return none }
  mask = mask_of(digit_for(text[0]), digit_for(text[1]), digit_for(text[2]), digit_for(text[3]))
  List.filled_by(10, i => (digit_for(text[4 + i]) + 32 - mask[i]) % 32)
}

// This is none unless it's a design's code, to the letter.
pub fn Code.design(self) -> Design? {
  claim if result is some(design) { code_of(design) == self }

  design = try design_from(try unmasked(self))
  if code_of(design) == self { design } else { none }
}

// This undoes `Design.digits`.
fn design_from(digits: [Int]) -> Design? {
  var layers: List<Layer> = [try layer_from(:ground, digits[4], digits[5])]
  if digits[6] != 0 { layers.push(try layer_from(:aloft, digits[6], digits[7])) }
  if digits[8] != 0 { layers.push(try layer_from(:aloft, digits[8], digits[9])) }
  (tower, footing) = (try Tower.all.get(digits[0]), try Footing.all.get(digits[1]))
  landmark = Landmark { tower, footing, height: shortest + digits[2] }
  Design.checked(Air { layers }, Placed { landmark, distance: try Distance.of(digits[3]) })
}

fn layer_from(kind: LayerKind, level: Int, warmth: Int) -> Layer? {
  Layer.checked(kind, kind.lowest + level - 1, kind.coolest + warmth)
}

// So a link holds exactly its maker's design.
pub proof fn reads_back(design: Design) { claim code_of(design).design() == design }

// No change to one letter of a code gives another.
pub proof fn shows_any_change(one: Code, other: Code, at: Int) {
  require is_sound(one) and is_sound(other)
  require every i in 0..15 { i == at or one.text[i] == other.text[i] }
  claim one == other

  prove every i in 0..15 { digit_for(one.text[i]) == digit_for(other.text[i]) }
}

// The last letter checks the rest.
spec fn is_sound(code: Code) -> Bool {
  code.text.size == 15
    and (every i in 0..15 { code.text[i] is 'a'..='z' | '2'..='7' })
    and digit_for(code.text[14]) == sum_of_first(code) % 32
}

spec fn sum_of_first(code: Code) -> Int { range_list(0, 14).sum(i => digit_for(code.text[i])) }
