import test_tabs { BrowserTab, css, wait }
import ../helpers/twin { Twin }
import ../helpers/windows { is_within }

fn check_speech(tab: BrowserTab) {
  bubbles = tab.bounding_boxes(css(".bubble rect"))
  (stage, covers) = (tab.bounding_box(css("#stage")), tab.bounding_boxes(css(".tourist, p.hint")))
  for n, words in tab.bounding_boxes(css(".bubble text")) {
    expect words.height >= 11.5  // Text of 10 pixels has a box of 11.
    expect is_within(words, bubbles[n]) and is_within(bubbles[n], stage)
    expect not (covers + bubbles[..n]).any(other => bubbles[n].overlaps(other))
  }
}

test "in every window, all that's said can be read, and nothing hides it" with test_tabs {
  set_time_limit(480s)
  var both = Twin(1280, 800, has_touch_screen: each(false, true))
  both.play(60)
  for _ in 0..4 { both.press(:left) }
  while both.scene.chatter.remarks.size < 3 { both.play(1) }
  for key in ["p", "m"] { both.tab.press(key) }
  for (width, height) in windows.sizes {
    both.tab.resize(width, height)
    wait(100ms)
    expect both.tab.texts(css(".bubble")).sorted()
      == both.scene.chatter.remarks.map(remark => remark.words).sorted()
    check_speech(both.tab)
  }
}

test "on a small phone, speech keeps clear of the hint, and of a card that comes and moves"
    with test_tabs {
  set_time_limit(240s)
  (width, height) = each((320, 568), (568, 280))
  var both = Twin(width, height), heard = 0
  for second in 0..16 {
    if second > 1 { both.tab.press("m") }
    both.play(10)
    expect both.tab.count(css(".bubble")) == both.scene.chatter.remarks.size
    if not both.scene.chatter.remarks.is_empty() { check_speech(both.tab) }
    heard += both.scene.chatter.remarks.size
  }

  expect heard > 16
}

type Share = Int where 0 <= it <= 20

test "wherever three people say the longest line, on the smallest stages, each has a clear place" (
  spots: [(Share, Share); 3],
) {
  (shot, stage, card) = each(
    (Camera.tall, box_at(0, 0, 320, 272), box_at(3, 3, 314, 79)),
    (Camera.wide, box_at(0, 0, 568, 160), box_at(3, 60, 224, 97)),
  )
  room = Room.measured(shot, stage, [card, box_at(stage.width.to_int_clamped() / 6, 110, 136, 20)])
  placed = room.place(spots.map(((x, y)) => {
    tip = Vector { x: F64(x - 10) * shot.width / 20.0, y: F64(y - 10) * shot.height / 20.0 }
    Line { who: 0, words: "Is this on the itinerary?", tip }
  }))

  expect placed.size == 3
  for n, bubble in placed {
    box = bubble.box
    expect room.stage.x < box.x and box.x + box.width < -room.stage.x
    expect room.stage.y < box.y and box.y + box.height < -room.stage.y
    expect not (room.covered + placed[..n].map(other => other.box)).any(
      other => box.overlaps(other)
    )
  }
}

fn box_at(x: Int, y: Int, width: Int, height: Int) -> Rect {
  Rect { x: F64(x), y: F64(y), width: F64(width), height: F64(height) }
}

test "on a desktop, a bubble with room sits just over its speaker, at the picture's own scale" {
  room = Room.measured(:wide, box_at(0, 72, 1240, 640), [])
  [bubble] = room.place([Line { who: 0, words: "Five!", tip: Vector { x: 100.0, y: 50.0 } }])
    else panic("there's one line")
  expect room.zoom == 1.0 and bubble.box == Rect { x: 63.5, y: 8.0, width: 73.0, height: 32.0 }
}
