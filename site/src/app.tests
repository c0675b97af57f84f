import test_tabs { TestColor, css, open_tab }

test "the Grand Hotel's red door is drawn where the rules have it" with test_tabs {
  tab = open_tab("/")
  expect tab.color_at(css("canvas"), 566.0, 182.0) == TestColor { r: 156, g: 39, b: 64, a: 255 }
}
