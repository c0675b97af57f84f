import test_tabs { TestColor, css, open_tab, wait }

test "the Grand Hotel's red door is drawn where the rules have it" with test_tabs {
  tab = open_tab("/")
  wait(100ms)
  expect tab.color_at(css("canvas"), 569.0, 155.0) == TestColor { r: 156, g: 39, b: 64, a: 255 }
}
