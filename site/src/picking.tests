// Whom a press picks, held against the picture.
import test_tabs { css }
import ./dragging { Mouse }
import ./reading { position_of }
import ./sim/playing { greta, hugo }
import ./sim/space { Vector }

with test_tabs

test "a press on Hugo, who's on top of Greta, picks him, and one where only she shows picks her" {
  set_time_limit(120s)
  var mouse = Mouse(1280, 800, starts_paused: true)
  (tab, his, aside) = (mouse.tab, Vector { x: -505.0, y: 132.0 }, Vector { x: -400.0, y: 250.0 })
  hers = position_of(tab, greta)
  mouse.slide(hugo, his)
  mouse.click_at(his)
  expect tab.texts(css(".tourist h2")) == ["Hugo"]
  mouse.click_at(Vector { x: -534.0, y: 132.0 })
  expect tab.texts(css(".tourist h2")) == ["Greta"]
  mouse.slide(hugo, aside)
  expect position_of(tab, hugo).distance_to(aside) < 2.0 and position_of(tab, greta) == hers
}
