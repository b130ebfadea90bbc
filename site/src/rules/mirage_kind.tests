import ./air { Layer }
import ./design { Design }
import ./samples { drawn_design, pagoda_design, sand_at, warm_dawn }
import ./setter { set_puzzle }

table letter(kind: MirageKind) -> Str {
  :out_of_sight => "x"
  :no_mirage    => "-"
  :inferior     => "I"
  :superior     => "S"
  :fata_morgana => "F"
}

// A letter for each height, from 1 m to 16 m.
fn up_the_mast(air: Air, truth: Placed) -> Text {
  every_eye.map(eye => "{letter(kind_seen(air, eye, truth))}").join("")
}

fn in_design(design: Design) -> Text { up_the_mast(design.air, design.truth) }

fn in_mirage(number: Int) -> Text {
  puzzle = set_puzzle(number)
  up_the_mast(puzzle.air, puzzle.truth)
}

expect in_design(pagoda_design()) == "IIIIIIIIIIIIIIII"
expect in_design(pagoda_design(air: sand_at(0, warmth_aloft: 0))) == "----------------"
expect in_design(pagoda_design(height: 10)) == "xxIIIIIIIIIIIIII"
expect in_design(pagoda_design(air: sand_at(0, warmth_aloft: 4))) == "--SSSSS-----SSSS"
expect in_design(pagoda_design(air: sand_at(0, warmth_aloft: -3))) == "-------SSSSS----"
expect in_design(pagoda_design(air: warm_dawn())) == "IIIIIFIIIIFFFFII"
expect in_mirage(2) == "IIIIIIIIFFFFFFII"
expect in_mirage(3) == "IIIIIFFFFFFFFIII"
expect in_mirage(71) == "xIIIIIIFFFIIIIII"

// The landmark is 20 m tall, and -1 stands for a ray that has met the sand.
fn kind_for(landings: [Int]) -> MirageKind {
  kind_of(pairs_of(landings.map(height => if height < 0 { none } else { some(F64(height)) }), 20.0))
}

test "a tie is upright, and a ray at the very top counts" {
  expect kind_for([]) == :no_mirage and kind_for([9, 9, 9]) == :no_mirage
  expect kind_for([5, 9, 9]) == :superior
  expect kind_for([19, 20]) == :inferior and kind_for([19, 21]) == :no_mirage
  expect kind_for([5, 20, 19]) == :superior and kind_for([5, 9, 21, 19]) == :inferior
}

test "an image is broken by an upright pair, by the sand or by the sky" {
  expect kind_for([1, 2, 3, 4, 5]) == :inferior
  expect kind_for([1, 2, each(2, -1, 21), 4, 5]) == :fata_morgana
}

test "an upright pair counts anywhere below the inverted image, and nowhere above it" {
  expect kind_for([9, 5, 9, 25, -1, 9, 5]) == :superior
  expect kind_for([9, 5, 25, 5, 9, -1]) == :inferior
}

// A plain version of README.md's words. It draws the pairs from the top down, with "v" for an
// inverted one, "^" for an upright one and a space for one that doesn't count.
fn drawn_pairs(air: Air, eye: Eye, placed: Placed) -> Text {
  rays = Viewpoint(air, eye).rays
  var drawing = ""
  for row in 0..79 {
    both = rays[row..row + 2].filter_map(ray => ray.height_at(placed.distance))
    counts = both.count(height => height <= F64(placed.landmark.height)) == 2
    drawing.add(if not counts { " " } else if both[0] < both[1] { "v" } else { "^" })
  }

  drawing
}

fn inverted_images(drawing: Str) -> List<Text> {
  drawing.replace("^", " ").split(' ').list().filter(run => run != "").map(run => "{run}")
}

fn plain_title(air: Air, eye: Eye, placed: Placed) -> Str {
  drawing = drawn_pairs(air, eye, placed)
  if Viewpoint(air, eye).picture(placed).is_blank() { return "Out of sight" }
  match inverted_images(drawing).size {
    0 => "No mirage"
    2.. => "Fata Morgana"
    else => if drawing.replace(" ", "").contains("v^") {
      "Superior mirage"
    } else {
      "Inferior mirage"
    }
  }
}

test "from 11 m, one of mirage 3's two inverted images is a single pair of rows" {
  third = set_puzzle(3)
  images = inverted_images(drawn_pairs(third.air, 11, third.truth))
  expect images.size == 2 and images.count(image => image == "v") == 1
}

test "100 drawn scenes are named from every height as the plain version says" {
  set_time_limit(2m)
  var seen = Set<MirageKind>()
  for seed in 0..100 {
    design = drawn_design(seed)
    for eye in every_eye {
      kind = kind_seen(design.air, eye, design.truth)
      expect (seed, eye, kind.title) == (seed, eye, plain_title(design.air, eye, design.truth))
      seen.add(kind)
    }
  }

  expect seen.size == 5
}
