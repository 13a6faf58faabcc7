import test_tabs { BrowserTab, css, wait }
import ./course { Course }
import ./helpers { koch }
import ./page_helpers {
  hold_for, level_circle, level_shown, lit_keys, open_page, points_of, readout, record_space,
  settle, short_take_link, start_replay,
}

with test_tabs

// The keynote that the switch shows, or "off".
fn switch_shown(tab: BrowserTab) -> Text {
  name = tab.texts(css("#keynote")).join("")
  expect tab.is_checked("In tune") == not name.is_empty()
  if name.is_empty() { "off" } else { name }
}

test "at Buzz, the switch shows the note of each key, and the level keeps its figure" {
  set_time_limit(120s)
  tab = open_page()
  tab.click("Buzz")
  settle()
  expect switch_shown(tab) == "off"
  tab.click("In tune")
  tab.key_down("a")
  expect switch_shown(tab) == "C" and level_shown(tab, 1) == "Level 1 tone 128 Hz 15 segments"
  for (letter, name) in [("g", "G"), ("k", "C")] {
    tab.key_down(letter)
    expect switch_shown(tab) == name
  }
}

test "each press of Up from Buzz gives another keynote" {
  set_time_limit(120s)
  tab = open_page()
  tab.click("Buzz")
  tab.click("In tune")
  for name in ["F♯", "D♯"] {
    tab.press("up")
    settle()
    expect switch_shown(tab) == name
  }
}

test "the keynote shows before any walk, and the walk goes just as it does with the switch off" {
  set_time_limit(120s)
  walks = [false, true].map(is_on => {
    tab = open_page()
    tab.set_frame_rate(1)
    if is_on { tab.click("In tune") }
    expect switch_shown(tab) == if is_on { "C♯" } else { "off" }
    hold_for(tab, "space", 12s)
    wait(1s)
    expect level_shown(tab, 3) == "Level 3 rhythm 2.21 Hz 375 segments"
    graphs = [".melody polyline", ".rhythm polyline"].map(graph => points_of(tab, graph))
    tab.key_down("k")
    expect switch_shown(tab) == if is_on { "A" } else { "off" }
    tab.close()
    graphs
  })

  expect walks[0] == walks[1]
}

test "following a level tunes that one, and the switch can be changed during the walk" {
  set_time_limit(120s)
  tab = open_page()
  tab.click("Fjords")
  tab.click("In tune")
  tab.key_down("a")
  expect switch_shown(tab) == "G♯"
  tab.click(level_circle(6))
  expect switch_shown(tab) == "F♯"
  tab.click("In tune")
  expect switch_shown(tab) == "off" and lit_keys(tab) == ["A"]
}

test "a deep zoom has a keynote, and a reload or a coast's link turns the switch off" {
  set_time_limit(120s)
  tab = open_page()
  tab.set_frame_rate(2)
  tab.click("Breakers")
  for _ in 0..40 { tab.press("up") }
  settle()
  tab.click("In tune")
  expect switch_shown(tab) == "G"
  if each(false, true) { tab.reload() } else { tab.visit("/?coast=100_0_150_87_200_0") }
  expect switch_shown(tab) == "off"
}

test "once it's been tabbed to, Space or Enter changes it, even while a letter walks" {
  tab = open_page()
  tab.key_down("g")
  tab.press_in("Zoom out", "shift+tab")
  expect tab.is_focused("In tune")
  for (name, shown) in [("space", "E"), ("space", "off"), ("enter", "E"), ("enter", "off")] {
    tab.press(name)
    expect switch_shown(tab) == shown and lit_keys(tab) == ["G"]
  }
}

test "after it's been clicked, Space walks and leaves it alone" {
  tab = open_page()
  tab.click(each("In tune", css("label", text: "In tune")))
  tab.key_down("space")
  expect lit_keys(tab) == ["A"]
  tab.key_up("space")
  expect switch_shown(tab) == "C♯"
}

test "a second finger changes it while the first holds a key" {
  tab = open_page()
  tab.finger_down("K", 10.0, 10.0)
  for shown in ["A", "off"] {
    tab.finger_down("In tune", 5.0, 5.0, finger: 2)
    tab.finger_up(finger: 2)
    expect switch_shown(tab) == shown and lit_keys(tab) == ["K"]
  }
}

test "a replay shows the take's switch as it was changed, and then mine comes back" {
  set_time_limit(120s)
  tab = open_page()
  tab.click("Record")
  tab.key_down("space")
  wait(1s)
  tab.click("In tune")
  hold_for(tab, "k", 1s)
  tab.key_up("space")
  tab.click("Finish")
  tab.reload()
  is_mine_on = each(false, true)
  if is_mine_on { tab.click("In tune") }
  start_replay(tab)
  for shown in ["off", "A", if is_mine_on { "C♯" } else { "off" }] {
    wait(200ms)
    expect switch_shown(tab) == shown
    wait(800ms)
  }
}

test "changing it during a replay takes over, and leaves the take as it was" {
  tab = open_page()
  record_space(tab, 2s)
  start_replay(tab)
  tab.click("In tune")
  expect switch_shown(tab) == "C♯" and readout(tab) == "Your take 0:02.0"
  start_replay(tab)
  expect switch_shown(tab) == "off"
}

test "a take's link opens with the switch as the take began, and Back turns it off" {
  is_in_tune = each(false, true)
  tab = open_page()
  tab.click("In tune")
  tab.visit(short_take_link(Course { ..Course(koch(), 6.0), is_in_tune }))
  expect switch_shown(tab) == if is_in_tune { "C" } else { "off" }
  tab.back()
  expect switch_shown(tab) == "off"
}
