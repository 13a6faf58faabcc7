import test_tabs { BoundingBox, BrowserTab, css, wait }
import ./page_helpers { level_circle, open_page, settle }

with test_tabs

test "each level has five times the segments of the last, goes five times as fast, and has a role" {
  tab = open_page()
  expect tab.texts(css(".rung")) == [
    "Level 1 melody 11.3 s 15 segments",
    "Level 2 melody 2.26 s 75 segments",
    "Level 3 rhythm 2.21 Hz 375 segments",
    "Level 4 rhythm 11.0 Hz 1,875 segments",
    "Level 5 tone 55.2 Hz 9,375 segments",
    "Level 6 tone 276 Hz 46,875 segments",
    "Level 7 tone 1.38 kHz 234,375 segments",
    "Level 8 tone 6.91 kHz 1,171,875 segments",
    "Level 9 too fast 34.5 kHz 5,859,375 segments",
  ]
}

test "each level is drawn under the band of its role" {
  tab = open_page()
  for name in ["melody", "rhythm", "tone", "too_fast"] {
    band = tab.bounding_box(css(".band.{name}"))
    for box in tab.bounding_boxes(css(".rung.{name}")) {
      expect band.x < box.x + box.width / 2.0 < band.x + band.width
    }
  }
}

test "level 1 is a tone at Buzz and a rhythm at Beat, and the highest key doubles its rate" {
  tab = open_page()
  tab.click("Buzz")
  settle()
  expect tab.texts(css(".rung"))[0] == "Level 1 tone 128 Hz 15 segments"
  tab.click("Beat")
  settle()
  expect tab.texts(css(".rung"))[0] == "Level 1 rhythm 1.41 Hz 15 segments"
  tab.key_down("k")
  expect tab.texts(css(".rung"))[0] == "Level 1 rhythm 2.83 Hz 15 segments"
}

test "following a level silences the larger ones, until it's clicked again or is out of hearing" {
  tab = open_page()
  tab.click(level_circle(3))
  expect tab.texts(css(".silenced b")) == ["Level 1", "Level 2"]
  tab.click(level_circle(3))
  expect tab.count(css(".silenced")) == 0
  tab.click(level_circle(8))
  expect tab.count(css(".silenced")) == 7
  for _ in 0..2 { tab.click("Zoom out") }
  settle()
  expect tab.count(css(".silenced")) == 0
}

// The rate and the count that show under a level's number.
fn figures_of(tab: BrowserTab, level: Int) -> List<Text> {
  index = tab.texts(css(".rung")).find_where(it => it.starts_with("Level {level} "))
    else panic("level {level} isn't drawn")
  tab.texts(css(".rung:nth-of-type({index + 1}) small"))
}

// Whether every figure that shows is short of the rail's faded ends, and has a space on each side.
fn are_figures_clear(tab: BrowserTab) -> Bool {
  rail = tab.bounding_box(css(".rail"))
  boxes = tab.bounding_boxes(css(".rung small"))
  boxes.all(box => {
    spaced = BoundingBox { ..box, x: box.x - 3.0, width: box.width + 6.0 }
    rail.x + 0.01 * rail.width <= box.x
      and box.x + box.width <= rail.x + 0.99 * rail.width
      and box.y + box.height <= rail.y + rail.height
      and boxes.count(other => spaced.overlaps(other)) == 1
  })
}

// Whether every circle that shows is whole and clear of the others, and has room for its number.
// Every level that can be followed has one.
fn are_circles_clear(tab: BrowserTab) -> Bool {
  rail = tab.bounding_box(css(".rail"))
  boxes = tab.bounding_boxes(css(".rung b"))
  numbers = tab.bounding_boxes(css(".rung b .digits"))
  are_whole = boxes.all(box => {
    spaced = BoundingBox { ..box, x: box.x - 2.0, width: box.width + 4.0 }
    rail.x + 0.01 * rail.width <= box.x + 0.1
      and box.x + box.width <= rail.x + 0.99 * rail.width + 0.1
      and boxes.count(other => spaced.overlaps(other)) == 1
  })

  are_whole
    and numbers.all(number => number.width <= boxes[0].width - 2.0)
    and tab.count(css(".rung:enabled b")) == tab.count(css(".rung:enabled"))
}

test "on a phone, Breakers' circles are clear of each other, and whole or hidden" {
  tab = open_page()
  tab.resize(390, 844)
  tab.click("Breakers")
  for _ in 0..40 { tab.press("up") }
  settle()
  expect are_circles_clear(tab) and figures_of(tab, 13) == ["22.3 s", "4,782,969 segments"]
  expect tab.count(css(".rung b")) < tab.count(css(".rung"))
}

test "crowded figures aren't cut off or run together, and a wide window has all that are heard" {
  set_time_limit(120s)
  tab = open_page()
  tab.resize(1024, 640)
  tab.click("Breakers")
  for _ in 0..40 { tab.press("up") }
  settle()
  expect figures_of(tab, 13) == ["22.3 s", "4,782,969 segments"] and are_figures_clear(tab)
  tab.resize(1280, 800)
  wait(200ms)
  for level in 13..=24 { expect figures_of(tab, level).size == 2 }
  expect are_figures_clear(tab)
}

test "a phone shows the figures of the largest level, or of the one that's followed" {
  tab = open_page()
  tab.resize(390, 844)
  wait(200ms)
  expect figures_of(tab, 1) == ["11.3 s", "15 segments"]
  tab.click(level_circle(3))
  expect figures_of(tab, 3) == ["2.21 Hz", "375 segments"]
  tab.click(level_circle(2))
  expect figures_of(tab, 2) == ["2.26 s", "75 segments"] and are_figures_clear(tab)
}

const heard = ".rung:enabled:not(.silenced)"

test "at any width and zoom, circles and figures are clear, and the largest heard has its figures" {
  set_time_limit(120s)
  tab = open_page()
  tab.set_frame_rate(1)
  tab.click(each("Breakers", "Snowflake", "Ramparts"))

  // In Breakers, 12.1 and 32 put the longest count at each end of hearing.
  var zoom = 10.5
  for next in [0.0, 12.1, 20.7, 32.0, 999.3] {
    tab.scroll_by(css("#map"), 0.0, 200.0 * (zoom - next))
    wait(6s)
    zoom = next
    if zoom == 12.1 { tab.click(css(".rung:nth-last-child(1 of :enabled) b")) }
    for width in [360, 600, 895, 896, 1024, 1180, 1920, 1280] {
      tab.resize(width, 700)
      wait(1s)
      expect are_figures_clear(tab) and are_circles_clear(tab)
      expect tab.texts(css(".rung:nth-child(1 of {heard}) small")).size == 2
    }

    expect tab.texts(css("{heard} small")).size == 2 * tab.count(css(heard))
  }
}
