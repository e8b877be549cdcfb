// Text for SVG's attributes.
import ../rules/plan { Arc }
import ../sim/space { Vector }

pub fn point(at: Vector) -> Text { "{at.x.to_fixed(1)} {at.y.to_fixed(1)}" }

pub fn degrees(angle: F64) -> Text { angle.to_degrees().to_fixed(2) }

// A curve round the axle, of less than half a turn.
pub fn curve(arc: Arc, radius: F64) -> Text {
  from = Vector.toward(space.radians(arc.from)) * radius
  to = Vector.toward(space.radians(arc.to)) * radius
  "M {point(from)} A {radius} {radius} 0 0 1 {point(to)}"
}
