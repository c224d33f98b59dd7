// Positions on a drawing whose origin is its center. Angles are in degrees, clockwise from the
// right.
pub data Point { x: F64, y: F64 }

pub fn on_circle(radius: F64, degrees: F64) -> Point {
  Point { x: radius * degrees.to_radians().cos(), y: radius * degrees.to_radians().sin() }
}

// Writes a point as SVG's paths and transforms take it.
pub fn Point.svg(self) -> Text { "{@x.to_fixed(1)} {@y.to_fixed(1)}" }

// Returns the `text-anchor` that makes a label here run away from the center.
pub fn Point.outward_anchor(self) -> Literal {
  if @x > 1.0 { "start" } else if @x < -1.0 { "end" } else { "middle" }
}
