import test_tabs { css }
import ./page_helpers { bends_shown, draw_along, open_page, points_of, press_along }

with test_tabs

const first_bends = [(62, 34), (132, 68), (178, 14), (226, -30)]

test "a sketch becomes the drawing, and the levels follow its segment count" {
  tab = open_page()
  draw_along(tab, [(0, 0), (50, 2), (100, 0), (150, 87), (200, 0), (300, 0)])
  expect bends_shown(tab) == [(100, 0), (150, 87), (200, 0)]
  expect points_of(tab, ".ground").size == 17 + 4
  expect tab.texts(css(".rung small:last-child"))[..3]
    == ["12 segments", "48 segments", "192 segments"]
  expect tab.is_visible("1.26")
}

test "a drag moves a bend without a jump, and is one step to undo" {
  tab = open_page()
  draw_along(tab, [(66, 34), (70, 0), (74, -20)])
  expect bends_shown(tab)[0] == (70, -20)
  tab.press("ctrl+z")
  expect bends_shown(tab) == first_bends and tab.is_disabled("Undo")
  tab.click("Redo")
  expect bends_shown(tab)[0] == (70, -20)
}

test "a tap adds a bend, and a double tap removes one" {
  tab = open_page()
  draw_along(tab, [(270, 30)])
  expect bends_shown(tab) == first_bends[..] + [(270, 30)]
  tab.double_click("Bend 3")
  expect bends_shown(tab) == [(62, 34), (132, 68), (226, -30), (270, 30)]
}

test "a double tap removes a bend even if the finger slips, and is one step to undo" {
  tab = open_page()
  for slip in each([2.0, 0.0], [0.0, 2.0]) {
    tab.finger_down(css("#paper"), 178.0, -14.0)
    tab.finger_move(css("#paper"), 178.0 + slip, -14.0)
    tab.finger_up()
  }

  expect bends_shown(tab) == [(62, 34), (132, 68), (226, -30)]
  tab.click("Undo")
  expect bends_shown(tab) == first_bends and tab.is_disabled("Undo")
}

test "the keyboard moves and removes bends, and doesn't zoom as it does" {
  tab = open_page()
  tab.press_in("Bend 2", "up")
  tab.press("left")
  tab.press_in("Bend 1", "delete")
  expect bends_shown(tab) == [(127, 73), (178, 14), (226, -30)]
  expect tab.attribute("Tune", "aria-pressed") == "true"
}

test "a change that's refused says why, and leaves nothing to undo" {
  tab = open_page()
  draw_along(tab, [(100, -60), (150, -20), (200, -60), (105, -60)])
  expect tab.is_visible("Draw one line across the paper, with its ends well apart.")
  expect bends_shown(tab) == first_bends and tab.is_disabled("Undo")
  for _ in 0..4 { tab.click("Add a bend") }
  expect tab.is_visible("Seven bends is the most. Remove one to add another.")
  tab.click("Undo")
  expect bends_shown(tab).size == 6 and tab.count(css(".complaint")) == 0
}

test "an interrupted drag puts the bend back, and a second finger doesn't disturb it" {
  tab = open_page()
  tab.finger_down(css("#paper"), 62.0, -34.0)
  tab.finger_down(css("#paper"), 200.0, 90.0, finger: 2)
  tab.finger_move(css("#paper"), 62.0, 20.0)
  tab.finger_up(finger: 2)
  expect bends_shown(tab) == [(62, -20)] + first_bends[1..]
  tab.cancel_touch()
  expect bends_shown(tab) == first_bends and tab.is_disabled("Undo")
}

test "undoing the very bend that's being dragged ends the drag" {
  tab = open_page()
  draw_along(tab, [(270, 30)])
  press_along(tab, [(270, 30), (270, 60)])
  tab.press("ctrl+z")
  tab.point_at(css("#paper"), 250.0, 50.0)
  tab.pointer_up()
  expect bends_shown(tab) == first_bends
}

test "Escape abandons a sketch" {
  tab = open_page()
  press_along(tab, [(0, 0), (100, 80), (300, 0)])
  tab.press("escape")
  tab.pointer_up()
  expect bends_shown(tab) == first_bends
}
