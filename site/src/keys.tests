import test_tabs { css, role, wait }
import ./page_helpers { bends_shown, level_circle, lit_keys, open_page }

with test_tabs

test "the latest key that's still down sets the pace" {
  tab = open_page()
  tab.key_down("d")
  tab.key_down("k")
  tab.key_repeat("d")
  expect lit_keys(tab) == ["K"]
  tab.key_up("k")
  expect lit_keys(tab) == ["D"]
  tab.key_up("d")
  expect lit_keys(tab).is_empty()
}

test "Space and the other letters walk at the lowest pace, but a browser's shortcut doesn't" {
  tab = open_page()
  for name in ["space", "m"] {
    tab.key_down(name)
    expect lit_keys(tab) == ["A"]
    tab.key_up(name)
  }

  tab.key_down("ctrl")
  tab.key_down("m")
  expect lit_keys(tab).is_empty()
}

test "Space walks after a bend has been tabbed to and moved" {
  tab = open_page()
  tab.press_in("Bend 1", "tab")
  tab.press("up")
  tab.key_down("space")
  expect tab.is_focused("Bend 2") and lit_keys(tab) == ["A"]
}

test "wherever Tab leads, Space walks unless it has a button or the switch to press" {
  set_time_limit(120s)
  tab = open_page()
  var walked_on = List<Text>()
  while not tab.is_focused("Copy a link to this coast") {
    tab.key_down("space")
    is_on_button = tab.count(css("button:focus, [role=switch]:focus")) == 1
    expect lit_keys(tab).is_empty() == is_on_button
    if not is_on_button and tab.count(css("main :focus")) == 1 {
      walked_on.push(tab.attribute(css("main :focus"), "aria-label") else "")
    }

    // Moving on before Space comes up leaves a button unpressed.
    tab.press("tab")
    tab.key_up("space")
  }

  expect walked_on == ["Volume", "Bend 1", "Bend 2", "Bend 3", "Bend 4"]
}

test "a Tab with Alt gives Space to the focused button, but no arrows to the focused dot" {
  tab = open_page()
  tab.click("Bend 1")
  tab.press("alt+tab")
  tab.press_in("Bend 1", "up")
  expect bends_shown(tab)[0] == (62, 34)
  tab.press_in("Buzz", "space")
  expect tab.attribute("Buzz", "aria-pressed") == "true"
}

test "a key doesn't stick when the tab is left" {
  tab = open_page()
  tab.key_down("g")
  tab.hide()
  tab.show()
  expect lit_keys(tab).is_empty()
}

type OtherHold = map | screen_key | dive

test "Command lets go of the keyboard's keys, and of nothing else" {
  tab = open_page()
  match each(OtherHold.map, :screen_key, :dive) {
    :map => tab.finger_down(css("#map"), 400.0, 300.0)
    :screen_key => tab.finger_down("A", 10.0, 10.0)
    :dive => tab.click("Play it for me")
  }

  tab.key_down("g")
  expect lit_keys(tab) == ["G"]
  tab.key_down("meta")
  expect lit_keys(tab) == ["A"]
}

type Tip = no_tip | hovered | tabbed_to

test "one Escape stops the walk, whatever has the focus or shows a tip" {
  tab = open_page()
  tab.click("Play it for me")
  tab.key_down("g")
  tip = each(Tip.no_tip, :hovered, :tabbed_to)
  match tip {
    :no_tip => tab.focus(each("Volume", "Bend 1"))
    :hovered => tab.hover(level_circle(1))
    :tabbed_to => tab.press_in("Bend 1", "shift+tab")
  }

  wait(400ms)
  expect tab.is_visible(role(:tooltip)) == (tip != :no_tip) and lit_keys(tab) == ["G"]
  tab.press("escape")
  expect not tab.is_visible(role(:tooltip)) and lit_keys(tab).is_empty()
}

test "a key on the screen is let go even if the pointer has slid off it" {
  tab = open_page()
  tab.point_at("F", 10.0, 10.0)
  tab.pointer_down()
  tab.point_at("F", 10.0, -200.0)
  expect lit_keys(tab) == ["F"]
  tab.pointer_up()
  expect lit_keys(tab).is_empty()
}

test "a finger on the map keeps the key's pace, and an interruption lifts both" {
  tab = open_page()
  tab.finger_down("H", 10.0, 10.0)
  tab.finger_down(css("#map"), 400.0, 300.0, finger: 2)
  expect lit_keys(tab) == ["H"]
  tab.cancel_touch()
  expect lit_keys(tab).is_empty()
}
