// The first drawing has five segments, which add up to 1.2148 times its width. The figures here
// were worked out from that, apart from the page's code.
import test_tabs { css }
import ./page_helpers { lit_keys, measurements, open_page, settle }

with test_tabs

test "each stop has its own ruler, and a shorter ruler finds a longer coast" {
  tab = open_page()
  expect measurements(tab) == ["404 m", "8,780 km", "1.14"]
  tab.click("Buzz")
  settle()
  expect measurements(tab) == ["243 km", "3,640 km", "1.14"]
  expect tab.is_disabled("Zoom out")
  tab.click("Beat")
  settle()
  expect measurements(tab) == ["4.63 km", "6,280 km", "1.14"]
}

type Way = wheel | drag | pinch | arrows | button

test "every way of zooming in shrinks the ruler" {
  set_time_limit(120s)
  tab = open_page()
  map = css("#map")
  match each(Way.wheel, :drag, :pinch, :arrows, :button) {
    :wheel => for _ in 0..2 { tab.scroll_by(map, 0.0, -100.0) }
    :drag => {
      tab.point_at(map, 400.0, 300.0)
      tab.pointer_down()
      tab.point_at(map, 400.0, 250.0)
      tab.pointer_up()
    }
    :pinch => {
      tab.finger_down(map, 300.0, 300.0)
      tab.finger_down(map, 500.0, 300.0, finger: 2)
      tab.finger_move(map, 583.0, 300.0, finger: 2)
      tab.cancel_touch()
    }
    :arrows => for _ in 0..2 { tab.press("up") }
    :button => tab.click("Zoom in")
  }

  settle()
  expect measurements(tab) == ["220 m", "9,550 km", "1.14"]
}

test "away from the map, the wheel only zooms while a key is held" {
  tab = open_page()
  tab.scroll_by(css("h1"), 0.0, 100.0)
  tab.key_down("space")
  for _ in 0..2 { tab.scroll_by(css("h1"), 0.0, 100.0) }
  settle()
  expect measurements(tab)[0] == "744 m"
}

test "Space walks after a button is clicked, but presses one that was tabbed to" {
  tab = open_page()
  tab.click("Buzz")
  tab.press("up")
  tab.key_down("space")
  expect lit_keys(tab) == ["A"]
  tab.key_up("space")
  expect tab.attribute("Buzz", "aria-pressed") == "false"
  tab.press("tab")
  tab.press("space")
  expect tab.attribute("Beat", "aria-pressed") == "true"
}

test "on the volume slider, the arrows don't zoom" {
  tab = open_page()
  tab.press_in("Volume", "down")
  expect tab.value("Volume") == "89" and tab.attribute("Tune", "aria-pressed") == "true"
}
