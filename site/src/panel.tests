import test_tabs { css }
import ./page_helpers { bends_shown, open_page, points_of, preset_shown }

with test_tabs

test "each picture of a level has as many segments as its caption says" {
  tab = open_page()
  tab.click("Snowflake")
  expect tab.texts(css(".growth li")) == ["3 segments", "× 4 = 12", "× 4 = 48", "× 4 = 192"]
  drawn = [1, 2, 3, 4].map(n => points_of(tab, ".growth li:nth-child({n}) polygon").size)
  expect drawn == [3, 12, 48, 192]
}

test "choosing a coast twice is one step to undo" {
  tab = open_page()
  tab.double_click("Breakers")
  expect bends_shown(tab) == [(120, 56), (176, -36)]
  tab.click("Undo")
  expect preset_shown(tab) == ["Headland"]
}
