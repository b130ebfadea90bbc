// The striped pole. Its stripes alternate between a color and white, and each color is used once,
// so a color that's seen tells which part of the pole it is.
import ./light { Distance }

pub const pole_height = 30.0
pub const stripe_height = 2.0

// Where the pole would go until its slider is moved, in a round and in the workshop.
pub const first_pole_site: Distance = 8

// `bottom` is in meters.
pub table Stripe | bottom: F64 | color: Literal {
  red            | 0.0         | "#e5352b"
  orange         | 4.0         | "#fb8119"
  yellow         | 8.0         | "#f5ce0a"
  green          | 12.0        | "#35b34f"
  cyan           | 16.0        | "#14c2d4"
  blue           | 20.0        | "#3d73f5"
  violet         | 24.0        | "#9d55ee"
  pink           | 28.0        | "#f55fb2"
}

// This is none on the white between two stripes, and above the pole.
pub fn stripe_at(height: F64) -> Stripe? {
  Stripe.all.first_where(stripe => stripe.bottom <= height < stripe.bottom + stripe_height)
}
