import test_tabs { css }
import ./page_helpers { open_page, settle }

with test_tabs

fn rung(level: Int) -> Text { css(".rung b", text: "Level {level}") }

test "each level has five times the segments of the last, goes five times as fast, and has a role" {
  tab = open_page()
  expect tab.texts(css(".rung")) == [
    "Level 1 melody 11.3 s 15 segments",
    "Level 2 melody 2.26 s 75 segments",
    "Level 3 rhythm 2.21 Hz 375 segments",
    "Level 4 rhythm 11.0 Hz 1,875 segments",
    "Level 5 tone 55.2 Hz 9,375 segments",
    "Level 6 tone 276 Hz 46,875 segments",
    "Level 7 tone 1.38 kHz 234,375 segments",
    "Level 8 tone 6.91 kHz 1,171,875 segments",
    "Level 9 too fast 34.5 kHz 5,859,375 segments",
  ]
}

test "each level is drawn under the band of its role" {
  tab = open_page()
  for name in ["melody", "rhythm", "tone", "too_fast"] {
    band = tab.bounding_box(css(".band.{name}"))
    for box in tab.bounding_boxes(css(".rung.{name}")) {
      expect band.x < box.x + box.width / 2.0 < band.x + band.width
    }
  }
}

test "level 1 is a tone at Buzz and a rhythm at Beat, and the highest key doubles its rate" {
  tab = open_page()
  tab.click("Buzz")
  settle()
  expect tab.texts(css(".rung"))[0] == "Level 1 tone 128 Hz 15 segments"
  tab.click("Beat")
  settle()
  expect tab.texts(css(".rung"))[0] == "Level 1 rhythm 1.41 Hz 15 segments"
  tab.key_down("k")
  expect tab.texts(css(".rung"))[0] == "Level 1 rhythm 2.83 Hz 15 segments"
}

test "following a level silences the larger ones, until it's clicked again or is out of hearing" {
  tab = open_page()
  tab.click(rung(3))
  expect tab.texts(css(".silenced b")) == ["Level 1", "Level 2"]
  tab.click(rung(3))
  expect tab.count(css(".silenced")) == 0
  tab.click(rung(8))
  expect tab.count(css(".silenced")) == 7
  for _ in 0..2 { tab.click("Zoom out") }
  settle()
  expect tab.count(css(".silenced")) == 0
}
