// Text for SVG's attributes.
import ../rules/plan { Arc }
import ../sim/space { Vector }

pub fn point(at: Vector) -> Text { "{at.x.to_fixed(1)} {at.y.to_fixed(1)}" }

pub fn degrees(angle: F64) -> Text { angle.to_degrees().to_fixed(2) }

// A curve round the axle, of less than half a turn.
pub fn curve(arc: Arc, radius: F64) -> Text {
  from = Vector.toward(space.radians(arc.from)) * radius
  to = Vector.toward(space.radians(arc.to)) * radius
  "M {point(from)} A {radius} {radius} 0 0 1 {point(to)}"
}

// A smooth, closed shape, which rounds off the corners of a polygon and so stays within its hull.
pub fn blob(corners: [Vector]) -> Text {
  var path = "M {point((corners[corners.size - 1] + corners[0]) / 2.0)}"
  for i, corner in corners {
    path.add(" Q {point(corner)} {point((corner + corners[(i + 1) % corners.size]) / 2.0)}")
  }

  path + " Z"
}

// Points along the line that `blob` draws, four to each corner.
pub fn points_of_blob(corners: [Vector]) -> List<Vector> {
  var points = List<Vector>()
  for i, corner in corners {
    from = (corners[(i - 1).floor_mod(corners.size)] + corner) / 2.0
    to = (corner + corners[(i + 1) % corners.size]) / 2.0
    for share in [0.0, 0.25, 0.5, 0.75] {
      rest = 1.0 - share
      points.push(from * (rest * rest) + corner * (2.0 * rest * share) + to * (share * share))
    }
  }

  points
}

pub fn disk(middle: Vector, radius: F64) -> Text {
  (top, bottom) = (point(middle - Vector { y: radius }), point(middle + Vector { y: radius }))
  "M {top} A 1 1 0 0 1 {bottom} A 1 1 0 0 1 {top}"
}

// A dot at each point, for a stroke that has round caps.
pub fn dots(points: [Vector]) -> Text { points.map(at => "M {point(at)} h 0").join(" ") }
