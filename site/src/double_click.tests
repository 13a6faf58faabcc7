import random
import test_tabs { BrowserTab, css, wait }
import ./page_helpers { open_page, readout, record_space }

with test_tabs

type Way = mouse | touch | keyboard

// Presses the button that says Record or Finish.
fn press(tab: BrowserTab, way: Way) {
  match way {
    :mouse => tab.click(css(".record"))
    :touch => tab.tap(css(".record"))
    :keyboard => tab.press_in(css(".record"), "enter")
  }
}

fn press_twice(tab: BrowserTab, way: Way, gap: Duration) {
  press(tab, way)
  wait(gap)
  press(tab, way)
}

fn five_seconds_into_a_take() -> BrowserTab {
  tab = open_page()
  tab.set_frame_rate(2)
  tab.click("Record")
  tab.click("Play it for me")
  wait(5s)
  tab
}

test "a double click on Finish keeps the take that it finishes" {
  set_time_limit(120s)
  tab = five_seconds_into_a_take()
  (way, gap) = each((Way.mouse, 150ms), (Way.mouse, 400ms), (Way.touch, 150ms))
  press_twice(tab, way, gap)
  wait(300ms)
  tab.press("escape")
  expect readout(tab) == "Your take 0:05.0"
  tab.reload()
  expect readout(tab) == "Your take 0:05.0"
}

test "a click that comes a second after Finish starts a new recording, which Escape ends at once" {
  set_time_limit(120s)
  tab = five_seconds_into_a_take()
  press_twice(tab, :mouse, 1s)
  wait(200ms)
  tab.press("escape")
  expect readout(tab) == "Your take 0:00.2"
}

test "a double click on Record during a walk goes on recording, and leaves the earlier take" {
  tab = open_page()
  record_space(tab, 2s)
  tab.click("Play it for me")
  wait(1s)
  press_twice(tab, :mouse, 150ms)
  wait(1s)
  expect readout(tab).starts_with("Recording 0:01.")
  tab.reload()
  expect readout(tab) == "Your take 0:02.0"
}

test "in any run of presses, one counts just if it's half a second after the last that did" {
  set_time_limit(120s)
  tab = open_page()
  tab.set_frame_rate(1)
  tab.click("Play it for me")
  var rng = random.new(each(1, 2)), since_counted = 1s, is_recording = false
  for _ in 0..40 {
    gap = [10ms, 150ms, 240ms, 340ms, 490ms, 500ms, 700ms][rng.below(7)]
    wait(gap)
    since_counted += gap
    kept = tab.stored(:local, "take")
    press(tab, Way.all[rng.below(Way.all.size)])
    if since_counted >= 500ms {
      (since_counted, is_recording) = (0s, not is_recording)
    } else {
      expect tab.stored(:local, "take") == kept
    }

    expect tab.is_visible("Finish") == is_recording

    // Whatever take is kept, it isn't a scrap.
    if readout(tab).strip_prefix("Your take 0:") is some(seconds) { expect seconds >= "00.5" }
  }
}

test "Enter is one press for as long as it's held" {
  set_time_limit(120s)
  tab = five_seconds_into_a_take()
  tab.focus("Finish")
  tab.key_down("enter")
  for _ in 0..4 {
    wait(300ms)
    tab.key_repeat("enter")
    expect readout(tab) == "Your take 0:05.0"
  }
}
