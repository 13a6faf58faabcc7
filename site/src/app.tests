import test_tabs { css, wait }
import ./page_helpers { lit_keys, open_page }

with test_tabs

test "the deepest zoom works with the fewest segments, and one click comes back from it" {
  set_time_limit(120s)
  tab = open_page()
  tab.set_frame_rate(2)
  tab.key_down("k")
  tab.scroll_by(css("#map"), 0.0, -300_000.0)
  tab.click("Breakers")
  wait(5s)

  // Level 632 goes 3^631 times as fast as level 1, which goes at 256 Hz halved 1,000 times.
  expect tab.texts(css(".rung")).has("Level 632 tone 277 Hz 3×3⁶³² segments")
  expect tab.is_disabled("Zoom in") and lit_keys(tab) == ["K"]
  tab.click("Buzz")
  wait(3s)
  expect tab.texts(css(".rung"))[0] == "Level 1 tone 256 Hz 9 segments"
}

test "nothing that someone does at random breaks the page" {
  set_time_limit(120s)
  tab = open_page()
  tab.set_frame_rate(2)
  tab.run_random_steps(60)
}
