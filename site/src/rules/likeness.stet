// Measures how different two landmarks look in the telescope.
import ./air { Air }
import ./landmark { Placed }
import ./light { Eye, Ray, every_eye, follow, km, lowest_eye }
import ./scene { half_field, row_angles }
import ./shapes { Paint, paint_at, slice }

const rows = 80
const columns = 48
const cell_angle = 2.0 * half_field / F64(rows)

// The rays of one viewpoint, which can be used for any number of landmarks.
pub type Viewpoint { pub readonly rays: List<Ray> }

// A coarse picture of a landmark, with none where the background shows.
pub type Picture { cells: List<Paint?> }

pub fn Viewpoint.new(air: Air, eye: Eye) -> Viewpoint {
  Viewpoint { rays: row_angles(rows).map(angle => follow(air, F64(eye), angle)) }
}

pub fn Viewpoint.picture(self, placed: Placed) -> Picture {
  outlines = placed.landmark.shapes()
  cell_width = cell_angle * km(placed.distance)
  var cells = List<Paint?>.filled(@rays.size * columns, none)
  for row, ray in @rays {
    spans = slice(outlines, ray.height_at(placed.distance) else continue)
    if spans.is_empty() { continue }
    for column in 0..columns {
      cells[row * columns + column] =
        paint_at(spans, (F64(column - columns / 2) + 0.5) * cell_width)
    }
  }

  Picture { cells }
}

// How many cells either landmark covers, and how many differ in color.
pub spec fn cells_covered(one: Picture, other: Picture) -> Int {
  range_list(0, one.cells.size)
    .count(i => one.cells[i] is not none or other.cells.get(i) is some(some(_)))
}

pub spec fn cells_changed(one: Picture, other: Picture) -> Int {
  range_list(0, one.cells.size).count(i => other.cells.get(i) != some(one.cells[i]))
}

// Of the cells that either landmark covers, the percentage whose color differs, rounded down.
pub fn Picture.difference(self, other: Picture) -> Int {
  claim result
    == if cells_covered(self, other) == 0 {
      0
    } else {
      100 * cells_changed(self, other) / cells_covered(self, other)
    }

  var covered = 0, changed = 0
  for i, cell in @cells {
    if cell is not none or other.cells[i] is not none { covered += 1 }
    if cell != other.cells[i] { changed += 1 }
  }

  if covered == 0 { 0 } else { 100 * changed / covered }
}

pub fn difference(air: Air, eye: Eye, one: Placed, other: Placed) -> Int {
  claim never panics
  claim terminates

  viewpoint = Viewpoint(air, eye)
  viewpoint.picture(one).difference(viewpoint.picture(other))
}

pub fn Picture.is_blank(self) -> Bool {
  claim result == (cells_covered(self, self) == 0)

  @cells.all(cell => cell is none)
}

// Makes many comparisons in one air. It traces each viewpoint once, and has the pictures that it
// was told to keep.
pub type Album {
  pub readonly air: Air,
  viewpoints: List<Viewpoint>,
  kept: Map<(Eye, Placed), Picture>,
}
  // Nothing in it differs from what would be worked out afresh.
  claim @viewpoints.size == 16
  claim every eye: Eye { identical(some(@viewpoints[eye - 1]), traced(@air, eye)) }
  claim every key, picture in @kept { identical(some(picture), drawn(@air, key.0, key.1)) }

// These three are for claims. An optional result lets a proof tell that the call has returned.
fn traced(air: Air, eye: Eye) -> Viewpoint? { Viewpoint(air, eye) }

fn drawn(air: Air, eye: Eye, placed: Placed) -> Picture? { Viewpoint(air, eye).picture(placed) }

pub fn measured(air: Air, eye: Eye, one: Placed, other: Placed) -> Int? {
  difference(air, eye, one, other)
}

spec fn is_difference(air: Air, eye: Eye, one: Placed, other: Placed, percent: Int) -> Bool {
  measured(air, eye, one, other) is some(found) and found == percent
}

pub fn Album.new(air: Air) -> Album {
  claim result.air == air

  Album { air, viewpoints: every_eye.map(eye => Viewpoint(air, eye)), kept: Map() }
}

pub fn Album.keep(edit self, eye: Eye, placed: Placed) {
  claim @air == old @air

  @kept[(eye, placed)] = @picture(eye, placed)
}

pub fn Album.picture(self, eye: Eye, placed: Placed) -> Picture {
  claim identical(some(result), drawn(@air, eye, placed))

  @kept.get((eye, placed)) else @viewpoints[eye - lowest_eye].picture(placed)
}

pub fn Album.difference(self, eye: Eye, one: Placed, other: Placed) -> Int {
  claim is_difference(@air, eye, one, other, result)

  @picture(eye, one).difference(@picture(eye, other))
}
