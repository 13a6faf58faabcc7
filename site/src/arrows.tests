// The arrows zoom, unless the keyboard has reached a dot or the volume.
import test_tabs { BrowserTab, css }
import ./page_helpers { bends_shown, draw_along, open_page, settle }

with test_tabs

// These are the rates of the first six levels.
const first_rates: List<Text> = ["11.3 s", "2.26 s", "2.21 Hz", "11.0 Hz", "55.2 Hz", "276 Hz"]
const quartered_rates: List<Text> = ["45.3 s", "9.05 s", "1.81 s", "2.76 Hz", "13.8 Hz", "69.1 Hz"]

fn settled_rates(tab: BrowserTab) -> List<Text> {
  settle()
  tab.texts(css(".rung small:first-of-type"))[..6].list()
}

fn tab_to(tab: BrowserTab, target: Str) {
  tab.press("tab")
  while not tab.is_focused(target) { tab.press("tab") }
}

test "after a dot is dragged by mouse, Up zooms and leaves the drawing alone" {
  tab = open_page()
  draw_along(tab, [(62, 34), (62, 44)])
  if each(false, true) { tab.key_down("space") }
  for _ in 0..4 { tab.press("up") }
  expect bends_shown(tab)[0] == (62, 44)
  expect settled_rates(tab) == quartered_rates
  expect tab.address() == "/?coast=62_44_132_68_178_14_226_-30"
}

test "a dot that's reached by Tab keeps its arrows" {
  tab = open_page()
  tab_to(tab, "Bend 1")
  tab.press("up")
  expect bends_shown(tab)[0] == (62, 39) and settled_rates(tab) == first_rates
}

test "after the volume is clicked, Up zooms, until the volume is reached by Tab" {
  tab = open_page()
  tab.click("Volume")
  for _ in 0..4 { tab.press("up") }
  expect tab.value("Volume") == "50" and settled_rates(tab) == quartered_rates
  tab.press("shift+tab")
  tab_to(tab, "Volume")
  tab.press("up")
  expect tab.value("Volume") == "51" and settled_rates(tab) == quartered_rates
}

type Pointing =
  | click_dot
  | drag_dot
  | touch_dot
  | remove_dot
  | sketch_by_touch
  | click_volume
  | touch_volume
  | click_volume_icon

test "after any use of a dot or the volume by mouse or touch, the arrows only zoom" {
  set_time_limit(120s)
  tab = open_page()
  tab.set_frame_rate(2)
  tab_to(tab, each("Volume", "Bend 1"))
  match Pointing.all[each(0..Pointing.all.size)] {
    :click_dot => tab.click("Bend 1")
    :drag_dot => draw_along(tab, [(62, 34), (70, 50)])
    :touch_dot => tab.tap("Bend 1")
    :remove_dot => tab.double_click("Bend 1")
    :sketch_by_touch => {
      tab.finger_down(css("#paper"), 0.0, 0.0)
      for (x, y) in [(100.0, -50.0), (200.0, 50.0), (300.0, 0.0)] {
        tab.finger_move(css("#paper"), x, y)
      }

      tab.finger_up()
    }
    :click_volume => tab.click("Volume")
    :touch_volume => tab.tap("Volume")
    :click_volume_icon => tab.click(css(".controls label svg"))
  }

  before = (bends_shown(tab), tab.value("Volume"))
  for arrow in ["up", "left", "up", "right", "down", "shift+up", "ctrl+up", "ctrl+left"] {
    tab.press(arrow)
    expect (bends_shown(tab), tab.value("Volume")) == before
  }

  expect settled_rates(tab)[0] == "22.6 s"
}

test "Delete still removes a dot that was clicked, and End still turns up a clicked volume" {
  tab = open_page()
  tab.click("Bend 1")
  tab.press("delete")
  tab.click("Volume")
  tab.press("end")
  expect bends_shown(tab)[0] == (132, 68) and tab.value("Volume") == "100"
}

test "plus, equals and minus zoom too, and Backspace removes a dot that was clicked" {
  set_time_limit(120s)
  tab = open_page()
  for (name, rate) in [("+", "3.20 s"), ("=", "4.53 s"), ("-", "3.20 s")] {
    tab.press(name)
    expect settled_rates(tab)[1] == rate
  }

  tab.click("Bend 1")
  tab.press("backspace")
  expect tab.address() == "/?coast=132_68_178_14_226_-30"
}
