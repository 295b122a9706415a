import test_tabs { css, open_tab, wait }

test "the page opens on a patch of sand" with test_tabs {
  tab = open_tab("/")
  wait(200ms)
  sand = tab.color_at(css("canvas"), 300.0, 130.0)
  expect sand.a == 255 and sand.r > sand.b
}
