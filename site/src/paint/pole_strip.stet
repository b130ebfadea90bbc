// The strip at one side of an eyepiece where its pole stands. All sizes are in CSS pixels.
import ./surface { Extent }

pub type Side = left | right

// The pole is drawn wider than life, so that its colors can be read.
pub const pole_width = 10.0
const pole_margin = 2.0

// The shimmer moves a row no farther than this.
pub const widest_sway = 2.0

// The tracing and the labels keep this far from the pole's side of an eyepiece.
pub const pole_room = pole_margin + pole_width + widest_sway

// Where the pole's left edge is.
pub fn pole_left(side: Side, extent: Extent) -> F64 {
  match side {
    :left => pole_margin
    :right => extent.width - pole_margin - pole_width
  }
}
