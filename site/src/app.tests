import test_tabs { TestColor, css, open_tab, wait }

with test_tabs

const land = TestColor { r: 34, g: 57, b: 47, a: 255 }

test "the page opens on an island, with open sea around it" {
  tab = open_tab("/")
  wait(100ms)
  map = tab.bounding_box(css("#map"))
  expect tab.color_at(css("#map"), map.width / 2.0, map.height / 2.0) == land
  expect tab.color_at(css("#map"), 5.0, map.height / 2.0).a == 0
}
