import test_tabs { css, open_tab, wait }

test "the schoolhouse glows against the night" with test_tabs {
  tab = open_tab("/")
  tab.resize(1000, 920)
  wait(100ms)
  expect tab.color_at(css("canvas"), 300.0, 600.0).r > 220
  expect tab.color_at(css("canvas"), 500.0, 100.0).r < 80
}
