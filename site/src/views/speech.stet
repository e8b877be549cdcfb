// Speech bubbles, which keep to a size that can be read, and out of the way of what would hide
// them. Lengths are in the view box's centimeters.
import page { Rect }
import ../sim/space { Vector }
import ./camera { Camera }
import ./shapes

// This is the font's size in speech.css, before any zoom.
const font_size = 18.0
const least_pixels = 11.0

// How far a bubble keeps from the stage's edges, and from whatever else is on it.
const margin = 4.0

// `tip` is where the tail points.
pub data Line { who: Int, words: Text, tip: Vector }

pub data Placed { line: Line, box: Rect }

// `covered` is the parts of `stage` that have something in front of them.
pub data Room { stage: Rect, covered: List<Rect>, zoom: F64 }

// `stage` and `covers` are in the window's pixels.
pub fn Room.measured(shot: Camera, stage: Rect, covers: [Rect]) -> Room {
  pixel = shot.pixel_size(stage.width, stage.height)
  Room {
    stage: in_view_box(stage, stage, pixel),
    covered: covers.map(cover => in_view_box(cover, stage, pixel)),
    zoom: max(shot.text_zoom, least_pixels * pixel / font_size),
  }
}

fn in_view_box(box: Rect, stage: Rect, pixel: F64) -> Rect {
  Rect {
    x: (box.x - stage.x - stage.width / 2.0) * pixel,
    y: (box.y - stage.y - stage.height / 2.0) * pixel,
    width: box.width * pixel,
    height: box.height * pixel,
  }
}

// SVG can't size a box to its text, so the text is fitted to a box that's about right.
fn text_width(words: Str) -> F64 { 6.0 + F64(words.size) * 8.6 }

// Earlier lines get first choice, and one that there's no room for has to wait.
pub fn Room.place(self, lines: [Line]) -> List<Placed> {
  var placed = List<Placed>(), obstacles = copy @covered
  for line in lines {
    width = (text_width(line.words) + 24.0) * @zoom
    (x, y) = (line.tip.x - width / 2.0, line.tip.y - 42.0 * @zoom)
    wanted = Rect { x, y, width, height: 32.0 * @zoom }
    box = @nearest_clear(wanted, obstacles) else continue
    obstacles.push(box)
    placed.push(Placed { line, box })
  }

  placed
}

// Along each axis, the box either stays where it is, or goes just before or after an obstacle.
fn Room.nearest_clear(self, wanted: Rect, obstacles: [Rect]) -> Rect? {
  var xs: List<F64> = [wanted.x], ys: List<F64> = [wanted.y]
  for other in obstacles {
    xs.extend([other.x - wanted.width - margin, other.x + other.width + margin])
    ys.extend([other.y - wanted.height - margin, other.y + other.height + margin])
  }

  xs
    .flat_map(x => ys.map(y => @moved_on_stage(Rect { ..wanted, x, y })))
    .filter(box => not obstacles.any(other => box.overlaps(other)))
    .min_by(box => (box.x - wanted.x).hypot(box.y - wanted.y))
}

fn Room.moved_on_stage(self, box: Rect) -> Rect {
  x = max(min(box.x, @stage.x + @stage.width - box.width - margin), @stage.x + margin)
  y = max(min(box.y, @stage.y + @stage.height - box.height - margin), @stage.y + margin)
  Rect { ..box, x, y }
}

// The later ones are drawn first, so that their tails pass behind those that they made way for.
pub view Bubbles(lines: [Line], room: Room) {
  for bubble in room.place(lines).reversed() key bubble.line.who {
    <Bubble words={bubble.line.words} tip={bubble.line.tip} box={bubble.box} zoom={room.zoom}/>
  }
}

view Bubble(words: Str, tip: Vector, box: Rect, zoom: F64) {
  corner = Vector { x: box.x, y: box.y }
  (width, to) = (box.width / zoom, (tip - corner) / zoom)
  root = Vector { x: to.x.clamp(16.0, width - 16.0), y: 16.0 }
  across = (to - root).to_right().with_length(12.0)
  tail = "M {shapes.point(root - across)} L {shapes.point(to)} L {shapes.point(root + across)}"

  <g class="bubble" transform="translate({shapes.point(corner)}) scale({zoom})">
    <path d={tail}/>
    <rect width={width} height="32" rx="14"/>
    <path class="joint" d={tail}/>
    <text x={width / 2.0} y="22" textLength={text_width(words)} lengthAdjust="spacingAndGlyphs">
      {words}
    </text>
  </g>
}
