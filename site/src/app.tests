import test_tabs { TestColor, css, open_tab, wait }

with test_tabs

test "the surgery is painted" {
  tab = open_tab("/")
  wait(100ms)
  expect tab.color_at(css("canvas"), 8, 100) == TestColor { r: 0xcf, g: 0xe5, b: 0xd3, a: 255 }
}
