// The sizes of window that the layout is tested at.
import test_tabs { BoundingBox }

const upright_phones: List<(Int, Int)> = [
  (320, 480), (320, 568), (320, 600), (320, 900), (360, 740), (390, 800),
]

// A browser's own bars can leave as little as 280 pixels.
const sideways_phones: List<(Int, Int)> = [
  (568, 280), (568, 320), (640, 360), (667, 375), (740, 280), (740, 360), (844, 280), (844, 390),
  (932, 430),
]

// These are on each side of the sizes at which the layout changes, or leave the least room round
// the door.
const edge_cases: List<(Int, Int)> = [
  (559, 480), (560, 480), (560, 481), (800, 280), (801, 280), (800, 481), (801, 481), (897, 280),
  (897, 481), (1249, 481), (320, 481), (480, 480), (480, 481), (320, 768), (320, 769), (768, 481),
  (769, 481),
]

const tablets_and_desktops: List<(Int, Int)> = [
  (768, 1024), (920, 700), (1024, 768), (1280, 800), (1920, 1080),
]

pub const sizes: List<(Int, Int)> =
  upright_phones + sideways_phones + edge_cases + tablets_and_desktops

pub fn is_within(inner: BoundingBox, outer: BoundingBox) -> Bool {
  inner.x >= outer.x - 0.5
    and inner.y >= outer.y - 0.5
    and inner.x + inner.width <= outer.x + outer.width + 0.5
    and inner.y + inner.height <= outer.y + outer.height + 0.5
}
