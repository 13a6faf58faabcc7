import test_tabs { css, open_blank_tab, wait }
import ./page_helpers {
  bends_shown, hold_for, lit_keys, open_page, preset_shown, press_along, readout, record_space,
  record_walk_rest_walk, start_replay,
}

with test_tabs

test "a take runs from its first walk to its last, and is still there after a reload" {
  set_time_limit(120s)
  tab = open_page()
  expect readout(tab) == "No take yet"
  record_walk_rest_walk(tab)
  expect readout(tab) == "Your take 0:07.0"
  tab.reload()
  expect readout(tab) == "Your take 0:07.0"
}

test "the page shows that it's waiting, and then how long it has recorded, through a rest too" {
  tab = open_page()
  tab.click("Record")
  wait(1s)
  expect readout(tab) == "Waiting for a walk"
  hold_for(tab, "g", 1s)
  wait(1s)
  expect readout(tab) == "Recording 0:02.0"
}

test "a take starts at once during a walk, which Escape stops and Finish doesn't" {
  tab = open_page()
  tab.key_down("d")
  wait(1s)
  tab.click("Record")
  wait(2s)
  by_escape = each(false, true)
  if by_escape { tab.press("escape") } else { tab.click("Finish") }
  expect readout(tab) == "Your take 0:02.0" and lit_keys(tab).is_empty() == by_escape
}

test "leaving the window stops the walk, and the recording goes on" {
  tab = open_page()
  tab.click("Record")
  tab.key_down("a")
  wait(1s)
  tab.hide()
  wait(1s)
  tab.show()
  expect lit_keys(tab).is_empty() and readout(tab).starts_with("Recording")
  hold_for(tab, "k", 1s)
  tab.click("Finish")
  expect readout(tab) == "Your take 0:03.0"
}

test "Escape during a drag finishes the take with that drag in it, and then puts the dot back" {
  set_time_limit(120s)
  tab = open_page()
  tab.click("Record")
  tab.key_down("a")
  wait(500ms)
  press_along(tab, [(62, 34), (62, 0)])
  wait(1500ms)
  tab.press("escape")
  expect readout(tab) == "Your take 0:02.0" and lit_keys(tab).is_empty()
  expect preset_shown(tab) == ["Headland"] and tab.is_disabled("Undo")

  tab.pointer_up()
  start_replay(tab)
  expect bends_shown(tab)[0] == (62, 34)
  wait(1s)
  expect bends_shown(tab)[0] == (62, 0)
}

test "a take ends by itself at two minutes, and the walk goes on" {
  set_time_limit(120s)
  tab = open_page()
  tab.set_frame_rate(1)
  tab.click("Record")
  tab.click("Play it for me")
  wait(119s)
  expect tab.is_visible("Finish")
  wait(1050ms)
  expect readout(tab) == "Your take 2:00.0" and lit_keys(tab) == ["A"] and tab.is_visible("Stop")
}

test "only a take with a walk in it replaces the one that's kept" {
  tab = open_page()
  record_space(tab, 1s)
  wait(500ms)
  tab.click("Record")
  tab.press(each("up", "g"))  // This press of G is too short to be a walk.
  wait(500ms)
  tab.click("Finish")
  expect tab.is_visible("There was no walk, so nothing was recorded.")
  tab.reload()
  expect readout(tab) == "Your take 0:01.0"
  record_space(tab, 500ms)
  tab.reload()
  expect readout(tab) == "Your take 0:00.5"
}

test "the page says when the browser can't keep a take, and still has it until a reload" {
  tab = open_page()
  tab.set_storage_full(true)
  record_space(tab, 1s)
  expect tab.is_visible("This browser can't keep the take, so a reload will lose it.")
  expect readout(tab) == "Until you reload 0:01.0"
  tab.set_storage_full(false)
  wait(500ms)
  record_space(tab, 500ms)
  expect readout(tab) == "Your take 0:00.5"
}

test "the page says when the kept take can't be read" {
  tab = open_blank_tab()
  tab.store(:local, "take", each(`"AQID"`, "}"))
  tab.visit("/")
  expect tab.is_visible("The take that this browser kept couldn't be read.")
  expect readout(tab) == "No take yet"
}

test "two tabs that record at once end up with the one take that finished last" {
  (first, second) = (open_page(), open_page())
  first.click("Record")
  hold_for(first, "a", 1s)
  record_space(second, 500ms)
  expect first.is_visible("Finish")
  first.click("Finish")
  wait(100ms)
  expect readout(first) == "Your take 0:01.0" and readout(second) == "Your take 0:01.0"
}

test "after Record is reached by Tab and pressed, Space walks and Enter finishes" {
  tab = open_page()
  while not tab.is_focused("Record") { tab.press("tab") }
  tab.press(each("enter", "space"))
  hold_for(tab, "space", 1s)
  expect tab.texts(css(".readout [role=status]")) == ["Recording"]
  tab.press("enter")
  expect readout(tab) == "Your take 0:01.0"
}
