// Flat colored shapes. A mirage moves each row of a picture by itself, so the one thing that's
// asked of a shape is what a level line cuts through.
import math { tau }

pub table Paint | color: Literal {
  chalk         | "#f6ecd9"
  ochre         | "#d29a4e"
  clay          | "#b0623a"
  red           | "#c5382c"
  wood          | "#6b4130"
  ink           | "#2b2535"
  slate         | "#7b8094"
  teal          | "#1c8c8e"
  green         | "#47793f"
  gold          | "#ffc83d"
}

pub type Point = (F64, F64)

// A polygon whose edges don't cross. Its y counts upward.
pub data Shape { paint: Paint, corners: List<Point> }

// A run of one paint along a level line.
pub data Span { paint: Paint, left: F64, right: F64 }

pub fn polygon(paint: Paint, corners: [(Int, Int)]) -> Shape {
  Shape { paint, corners: corners.map(((x, y)) => (F64(x), F64(y))) }
}

pub fn block(paint: Paint, left: Int, bottom: Int, right: Int, top: Int) -> Shape {
  polygon(paint, [(left, bottom), (right, bottom), (right, top), (left, top)])
}

// A shape that's the same on both sides of x = 0, given the corners up its right side.
pub fn symmetric(paint: Paint, side: [(Int, Int)]) -> Shape {
  polygon(paint, side + side.reversed().map(((x, y)) => (-x, y)))
}

pub fn oval(
  paint: Paint,
  x: Int,
  y: Int,
  half_width: Int,
  half_height: Int,
  sides: Size = 24,
) -> Shape {
  corners = List.filled_by(sides, side => {
    turn = tau * F64(side) / F64(sides)
    (F64(x) + F64(half_width) * turn.cos(), F64(y) + F64(half_height) * turn.sin())
  })

  Shape { paint, corners }
}

// What the level line at `y` cuts through, from back to front.
pub fn slice(shapes: [Shape], y: F64) -> List<Span> {
  var spans = List<Span>()
  for shape in shapes {
    if not shape.is_cut_at(y) { continue }
    edges = shape.crossings(y)
    for i in 1..edges.size by 2 {
      spans.push(Span { paint: shape.paint, left: edges[i - 1], right: edges[i] })
    }
  }

  spans
}

// Most shapes miss most lines, and this is much quicker than finding no crossings.
fn Shape.is_cut_at(self, y: F64) -> Bool {
  @corners.any(corner => corner.1 <= y) and not @corners.all(corner => corner.1 <= y)
}

fn Shape.crossings(self, y: F64) -> List<F64> {
  var found = List<F64>()
  for i, (x1, y1) in @corners {
    (x2, y2) = @corners[(i + 1) % @corners.size]
    if (y1 <= y) != (y2 <= y) { found.push(x1 + (x2 - x1) * (y - y1) / (y2 - y1)) }
  }

  found.sort()
  found
}

// The paint that's in front at `x`.
pub fn paint_at(spans: [Span], x: F64) -> Paint? {
  spans.last_where(span => span.left <= x < span.right)?.paint
}
