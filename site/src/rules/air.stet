// The air over the desert, as level layers that are warmer or cooler than the rest.
import json { Json }

// A layer aloft fades to nothing this many meters above and below its middle.
pub const layer_reach = 4.0

// Each kind of layer has its own limits. Levels are in half meters, and warmth is in degrees.
pub table LayerKind | lowest: Int | highest: Int | coolest: Int | warmest: Int {
  ground            | 4           | 16           | 0            | 26
  aloft             | 12          | 36           | -6           | 6
}

// `level` is the top of a layer on the ground, or the middle of one aloft.
pub data Layer { kind: LayerKind, level: Int, warmth: Int }
  where kind.lowest <= level <= kind.highest and kind.coolest <= warmth <= kind.warmest

pub data Air { layers: List<Layer> }

LayerKind is Json
Layer is Json
Air is Json

// This is none if it would be outside its kind's limits.
pub fn Layer.checked(kind: LayerKind, level: Int, warmth: Int) -> Layer? {
  if not kind.lowest <= level <= kind.highest { return none }
  if not kind.coolest <= warmth <= kind.warmest { return none }
  Layer { kind, level, warmth }
}

const levels_per_meter = 2.0

pub fn level_in_meters(level: Int) -> F64 { F64(level) / levels_per_meter }

pub fn Layer.meters(self) -> F64 { level_in_meters(@level) }

pub fn Layer.level_text(self) -> Text { "{@meters().to_fixed(1)} m" }

pub fn Layer.warmth_text(self) -> Text {
  sign = if @warmth > 0 { "+" } else if @warmth < 0 { "−" } else { "" }
  "{sign}{@warmth.abs()}°"
}

// The nearest layer of the same kind to this height and warmth.
pub fn Layer.moved_to(self, meters: F64, degrees: F64) -> Layer {
  claim result.kind == @kind

  Layer {
    kind: @kind,
    level: (meters * levels_per_meter).round().to_int_clamped(@kind.lowest, @kind.highest),
    warmth: degrees.round().to_int_clamped(@kind.coolest, @kind.warmest),
  }
}

fn Layer.warmth_at(self, height: F64) -> F64 {
  match @kind {
    :ground => {
      depth = max(1.0 - height / @meters(), 0.0)
      F64(@warmth) * depth * depth * depth
    }
    :aloft => {
      offset = (height - @meters()) / layer_reach
      nearness = max(1.0 - offset * offset, 0.0)
      F64(@warmth) * nearness * nearness
    }
  }
}

// This is the derivative of `warmth_at`.
fn Layer.gradient_at(self, height: F64) -> F64 {
  match @kind {
    :ground => {
      depth = 1.0 - height / @meters()
      if depth <= 0.0 { return 0.0 }
      -3.0 * F64(@warmth) * depth * depth / @meters()
    }
    :aloft => {
      offset = (height - @meters()) / layer_reach
      if offset.abs() >= 1.0 { return 0.0 }
      -4.0 * F64(@warmth) * offset * (1.0 - offset * offset) / layer_reach
    }
  }
}

// How many degrees warmer it is at this height than far above the layers.
pub fn Air.warmth_at(self, height: F64) -> F64 { @layers.sum(layer => layer.warmth_at(height)) }

// How fast the air warms as one climbs, in degrees a meter.
pub fn Air.gradient_at(self, height: F64) -> F64 { @layers.sum(layer => layer.gradient_at(height)) }
