import test_tabs { BrowserTab, becomes_true, css, wait }
import ./listening { channels_of, peak, pitch }
import ./page_helpers {
  hold_for, lit_keys, open_page, record_space, record_walk_rest_walk, saved_file, settle,
}

with test_tabs

test "a take of 7 s is saved as 9 s at 48 kHz, with its peak at 0.891 and silence at its end" {
  set_time_limit(120s)
  tab = open_page()
  expect tab.is_disabled("Save sound")
  record_walk_rest_walk(tab)
  file = saved_file(tab)
  expect (file.le16(22), file.le32(24), file.le16(34)) == (some(2), some(48_000), some(16))
  (left, right) = channels_of(file)
  expect left.size == 9 * 48_000 and peak(left + right).is_near(0.891, 0.0005)
  expect peak(left[431_000..]) == 0.0 and peak(right[431_000..]) == 0.0
}

test "a take that was played with the volume at 0 is saved as loud as any" {
  set_time_limit(120s)
  tab = open_page()
  tab.click("Buzz")
  settle()
  tab.type("Volume", "0")
  tab.click("Record")
  for key in ["a", "g"] { hold_for(tab, key, 2s) }
  tab.click("Finish")
  (left, right) = channels_of(saved_file(tab))
  expect left.size == 6 * 48_000 and peak(left + right).is_near(0.891, 0.0005)
  expect pitch(left[84_000..96_000], 48_000.0) == 0 and pitch(left[180_000..192_000], 48_000.0) == 7
}

test "a silent take gives a sentence and no file" {
  tab = open_page("/?coast=100_0_200_0")
  record_space(tab, 2s)
  tab.click("Save sound")
  wait(500ms)
  expect tab.is_visible("This take is silent, so there's no sound to save.")
  expect tab.downloads().is_empty() and tab.is_enabled("Save sound")
}

fn progress(tab: BrowserTab) -> Text { tab.texts(css(".save"))[0] }

test "saving shows its progress, leaves the page playable, and can be canceled and begun again" {
  set_time_limit(120s)
  tab = open_page()
  tab.set_frame_rate(2)
  record_space(tab, 5s)
  tab.click("Save sound")
  expect progress(tab) == "Cancel 0%" and lit_keys(tab).is_empty()
  tab.key_down("g")
  expect becomes_true(1s, () => progress(tab) == "Cancel 32%") and lit_keys(tab) == ["G"]
  tab.click(css(".save"))
  wait(1s)
  expect tab.downloads().is_empty() and lit_keys(tab) == ["G"]
  expect saved_file(tab).size == 44 + 7 * 48_000 * 4
}
