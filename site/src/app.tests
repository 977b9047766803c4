import test_tabs { css, open_tab }

test "the street has a blue night over a red pavement" with test_tabs {
  tab = open_tab("/")
  sky = tab.color_at(css("canvas"), 300.0, 230.0)
  pavement = tab.color_at(css("canvas"), 300.0, 580.0)
  expect sky.b > sky.r and pavement.r > pavement.b
}
