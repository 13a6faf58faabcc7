import test_tabs { BrowserTab, css, wait }
import ./page_helpers { open_page, readout, record_space }

with test_tabs

type Way = mouse | touch | keyboard

// Presses the button that says Record or Finish.
fn press(tab: BrowserTab, way: Way) {
  match way {
    :mouse => tab.click(css(".record"))
    :touch => tab.tap(css(".record"))
    :keyboard => tab.press_in(css(".record"), "enter")
  }
}

fn press_twice(tab: BrowserTab, way: Way, gap: Duration) {
  press(tab, way)
  wait(gap)
  press(tab, way)
}

fn five_seconds_into_a_take() -> BrowserTab {
  tab = open_page()
  tab.set_frame_rate(2)
  tab.click("Record")
  tab.click("Play it for me")
  wait(5s)
  tab
}

test "a double click on Finish keeps the take that it finishes" {
  set_time_limit(120s)
  tab = five_seconds_into_a_take()
  (way, gap) = each((Way.mouse, 150ms), (Way.mouse, 400ms), (Way.touch, 150ms))
  press_twice(tab, way, gap)
  wait(300ms)
  tab.press("escape")
  expect readout(tab) == "Your take 0:05.0"
  tab.reload()
  expect readout(tab) == "Your take 0:05.0"
}

test "a click that comes a second after Finish starts a new recording, which Escape ends at once" {
  tab = five_seconds_into_a_take()
  press_twice(tab, :mouse, 1s)
  wait(200ms)
  tab.press("escape")
  expect readout(tab) == "Your take 0:00.2"
}

test "a double click on Record during a walk goes on recording, and leaves the earlier take" {
  tab = open_page()
  record_space(tab, 2s)
  tab.click("Play it for me")
  wait(1s)
  press_twice(tab, :mouse, 150ms)
  wait(1s)
  expect readout(tab).starts_with("Recording 0:01.")
  tab.reload()
  expect readout(tab) == "Your take 0:02.0"
}
