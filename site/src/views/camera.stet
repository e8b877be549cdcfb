// How the world is fitted to the stage. In a tall window it's turned, so that the lobby is on top.
import ../sim/space { Vector }

pub table Camera | width: F64 | height: F64 | degrees: Int | text_zoom: F64 {
  wide           | 1240.0     | 640.0       | 0            | 1.0
  tall           | 620.0      | 1130.0      | -90          | 1.3
}

pub fn Camera.for_window(width: Int, height: Int) -> Camera {
  if height > width { :tall } else { :wide }
}

pub fn Camera.view_box(self) -> Text { "{-@width / 2.0} {-@height / 2.0} {@width} {@height}" }

pub fn Camera.to_screen(self, point: Vector) -> Vector {
  if self == :tall { -point.to_right() } else { point }
}

// How many centimeters a pixel covers, on a stage of this many pixels. The view box is centered,
// and scaled to fit.
pub fn Camera.pixel_size(self, stage_width: F64, stage_height: F64) -> F64 {
  max(@width / stage_width, @height / stage_height)
}

// The point of the world that's under a pointer.
pub fn Camera.to_world(self, event: PointerEvent) -> Vector {
  pixels = Vector { x: event.x - event.width / 2.0, y: event.y - event.height / 2.0 }
  seen = pixels * @pixel_size(event.width, event.height)
  if self == :tall { seen.to_right() } else { seen }
}
