import test_tabs { css, open_tab }

with test_tabs

test "the whole page fits in the window, from a small phone to a desktop" {
  set_time_limit(120s)
  tab = open_tab("/")
  for (width, height) in [(320, 600), (390, 800), (844, 390), (920, 700), (1280, 800)] {
    tab.resize(width, height)
    expect not tab.overflows_horizontally(css("html"))
    footer = tab.bounding_box(css("footer"))
    expect footer.y + footer.height <= F64(height) + 0.5
    expect tab.bounding_box(css("#stage")).height > F64(height) / 2.0
  }
}

test "nothing that's pressed at random breaks the page" {
  set_time_limit(240s)
  tab = open_tab("/")
  tab.set_frame_rate(4)
  tab.run_random_steps(30)
}
