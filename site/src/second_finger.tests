import test_tabs { BrowserTab, css, wait }
import ./page_helpers { level_shown, lit_keys, open_page, readout, settle, start_replay }

with test_tabs

const level_2 = css(".rung b", text: "Level 2")

fn tap_with_second_finger(tab: BrowserTab, target: Str) {
  tab.finger_down(target, 10.0, 10.0, finger: 2)
  tab.finger_up(finger: 2)
}

test "a second finger zooms, follows a level and chooses a coast while the first holds A" {
  set_time_limit(120s)
  tab = open_page()
  tab.set_frame_rate(2)
  tab.finger_down("A", 10.0, 10.0)
  expect level_shown(tab, 2) == "Level 2 melody 2.26 s 75 segments"
  for (target, shown, silenced) in [
    ("Zoom in", "Level 2 melody 4.53 s 75 segments", 0),
    ("Buzz", "Level 2 tone 640 Hz 75 segments", 0),
    (level_2, "Level 2 tone 640 Hz 75 segments", 1),
    (level_2, "Level 2 tone 640 Hz 75 segments", 0),
    ("Snowflake", "Level 2 tone 512 Hz 48 segments", 0),
  ] {
    tap_with_second_finger(tab, target)
    settle()
    expect level_shown(tab, 2) == shown and tab.count(css(".silenced")) == silenced
    expect lit_keys(tab) == ["A"]
  }
}

test "a second finger zooms and finishes a take while the first holds the map" {
  set_time_limit(120s)
  tab = open_page()
  tab.click("Record")
  tab.finger_down(css("#map"), 400.0, 300.0)
  wait(1s)
  tap_with_second_finger(tab, "Buzz")
  wait(2s)
  tap_with_second_finger(tab, "Finish")
  wait(500ms)
  expect readout(tab) == "Your take 0:03.0" and lit_keys(tab) == ["A"]
  tab.finger_up()
  expect lit_keys(tab).is_empty()

  start_replay(tab)
  wait(850ms)
  expect tab.attribute("Tune", "aria-pressed") == "true"
  wait(300ms)
  expect tab.attribute("Buzz", "aria-pressed") == "true"
}
