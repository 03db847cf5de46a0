import test_tabs { css, open_tab, wait }

test "there's a pale sky over dark moss" with test_tabs {
  tab = open_tab("/")
  wait(100ms)
  expect tab.color_at(css("canvas"), 20.0, 5.0).b > 140
  expect 10 < tab.color_at(css("canvas"), 20.0, 400.0).b < 110
}
