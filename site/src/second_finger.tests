import test_tabs { BrowserTab, css, open_tab, wait }
import ./page_helpers {
  level_circle, level_shown, lit_keys, open_page, readout, settle, start_replay,
}
import ./presets { Preset }

with test_tabs

fn tap_with_second_finger(tab: BrowserTab, target: Str) {
  tab.finger_down(target, 10.0, 10.0, finger: 2)
  tab.finger_up(finger: 2)
}

test "a second finger zooms, follows a level and chooses a coast while the first holds A" {
  set_time_limit(120s)
  tab = open_page()
  tab.set_frame_rate(2)
  tab.finger_down("A", 10.0, 10.0)
  expect level_shown(tab, 2) == "Level 2 melody 2.26 s 75 segments"
  for (target, shown, silenced) in [
    ("Zoom in", "Level 2 melody 4.53 s 75 segments", 0),
    ("Buzz", "Level 2 tone 640 Hz 75 segments", 0),
    (level_circle(2), "Level 2 tone 640 Hz 75 segments", 1),
    (level_circle(2), "Level 2 tone 640 Hz 75 segments", 0),
    ("Snowflake", "Level 2 tone 512 Hz 48 segments", 0),
  ] {
    tap_with_second_finger(tab, target)
    settle()
    expect level_shown(tab, 2) == shown and tab.count(css(".silenced")) == silenced
    expect lit_keys(tab) == ["A"]
  }
}

test "a second finger zooms and finishes a take while the first holds the map" {
  set_time_limit(120s)
  tab = open_page()
  tab.click("Record")
  tab.finger_down(css("#map"), 400.0, 300.0)
  wait(1s)
  tap_with_second_finger(tab, "Buzz")
  wait(2s)
  tap_with_second_finger(tab, "Finish")
  wait(500ms)
  expect readout(tab) == "Your take 0:03.0" and lit_keys(tab) == ["A"]
  tab.finger_up()
  expect lit_keys(tab).is_empty()

  start_replay(tab)
  wait(850ms)
  expect tab.attribute("Tune", "aria-pressed") == "true"
  wait(300ms)
  expect tab.attribute("Buzz", "aria-pressed") == "true"
}

test "a second finger changes the switch as it lands, and presses a button as it lifts" {
  tab = open_page()
  tab.finger_down("A", 10.0, 10.0)
  tab.finger_down("In tune", 5.0, 5.0, finger: 2)
  expect tab.is_checked("In tune")
  tab.finger_up(finger: 2)
  expect tab.is_checked("In tune")

  tab.finger_down("Buzz", 10.0, 10.0, finger: 2)
  expect tab.attribute("Buzz", "aria-pressed") == "false"
  tab.finger_up(finger: 2)
  expect tab.attribute("Buzz", "aria-pressed") == "true"
}

// The buttons that a second finger can press.
fn every_button() -> List<Text> {
  zooms: List<Text> = ["Zoom in", "Zoom out", "Beat", "Buzz", "Tune"]
  levels = [3, 3, 5, 1].map(level => css(".rung:nth-child({level}) b"))
  zooms + levels + Preset.all.map(preset => Text(preset.label)) + ["Record", "Finish"]
}

type Holding = key | map

// What the page shows after each of those buttons is pressed during a walk.
fn screens(browser: Str, holding: Holding, press: fn(BrowserTab, Str)) -> List<Text> {
  tab = open_tab("/", browser: browser)
  tab.set_frame_rate(1)
  tab.finger_down(if holding == :key { "S" } else { css("#map") }, 20.0, 5.0)
  shown = every_button().map(target => {
    press(tab, target)
    wait(1s)
    tab.texts(css(".controls, .sea, .deck, .rung, [aria-pressed=true]")).join(" | ")
  })

  tab.close()
  shown
}

test "each of those buttons takes a second finger's tap just as it takes one click" {
  set_time_limit(120s)
  holding = each(Holding.key, :map)
  clicked = screens("mouse", holding, (tab, target) => {
    tab.point_at(target, 10.0, 10.0)
    tab.pointer_down()
    tab.pointer_up()
  })

  tapped = screens("touch", holding, tap_with_second_finger)
  for index, shown in tapped { expect shown == clicked[index] }
}

type Order = key_lands_last | key_lifts_first | real_key_is_held

test "a tap counts once, whichever finger lands or lifts first" {
  tab = open_page()
  tab.click("Buzz")
  order = each(Order.key_lands_last, :key_lifts_first, :real_key_is_held)
  if order == :real_key_is_held { tab.key_down("a") }
  if order == :key_lifts_first { tab.finger_down("A", 10.0, 10.0) }
  tab.finger_down("Zoom in", 10.0, 10.0, finger: 2)
  if order == :key_lands_last { tab.finger_down("A", 10.0, 10.0) }
  if order == :key_lifts_first { tab.finger_up() }
  tab.finger_up(finger: 2)
  tab.set_frame_rate(2)
  settle()
  expect level_shown(tab, 2) == "Level 2 tone 320 Hz 75 segments"
}

test "a disabled button doesn't take a second finger's tap" {
  tab = open_page()
  tab.finger_down("A", 10.0, 10.0)
  tap_with_second_finger(tab, level_circle(2))
  expect tab.is_disabled(css(".rung.too_fast"))

  // A test can only touch a disabled button by way of what's around it.
  (rail, level) = (tab.bounding_box(css(".rail")), tab.bounding_box(css(".rung.too_fast b")))
  tab.finger_down(css(".rail"), level.x - rail.x + 10.0, level.y - rail.y + 10.0, finger: 2)
  tab.finger_up(finger: 2)
  expect tab.count(css(".silenced")) == 1
}

test "a second finger that slides away or is interrupted presses nothing" {
  tab = open_page()
  tab.finger_down("A", 10.0, 10.0)
  tab.finger_down("Buzz", 10.0, 10.0, finger: 2)
  if each(false, true) {
    tab.cancel_touch()
  } else {
    tab.finger_move("Buzz", 10.0, 70.0, finger: 2)
    tab.finger_up(finger: 2)
  }

  expect tab.attribute("Tune", "aria-pressed") == "true"
}

test "a second finger's double tap on Finish counts once" {
  tab = open_page()
  tab.finger_down("A", 10.0, 10.0)
  tap_with_second_finger(tab, "Record")
  wait(1s)
  for _ in 0..2 {
    tap_with_second_finger(tab, css(".record"))
    wait(150ms)
  }

  expect readout(tab) == "Your take 0:01.0"
}
