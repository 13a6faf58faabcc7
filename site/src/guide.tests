import test_tabs { BrowserTab, css, open_blank_tab, role, wait }
import ./course { Course }
import ./helpers { drawing_of, koch }
import ./page_helpers { caption_title, lit_keys, open_page, short_take_link, start_replay }

with test_tabs

test "played hands-free, a buzz slows into a beat and opens out into a tune" {
  tab = open_page()
  tab.set_frame_rate(2)
  tab.click("Play it for me")
  for expected in ["A buzz", "A beat", "A tune"] {
    expect caption_title(tab) == expected
    wait(12s)
  }

  expect caption_title(tab) == "And so on"
  tab.click("Stop")
  expect caption_title(tab) == "Hold Space" and lit_keys(tab).is_empty()
}

test "a key can be played along with it, and Escape stops it" {
  tab = open_page()
  tab.click("Play it for me")
  tab.press("g")
  expect tab.is_visible("Stop") and lit_keys(tab) == ["A"]
  tab.press("escape")
  expect tab.is_visible("Play it for me") and lit_keys(tab).is_empty()
}

test "one Escape closes a tip and stops it too" {
  tab = open_page()
  tab.click("Play it for me")
  tab.hover("Add a bend")
  wait(500ms)
  expect tab.texts(role(:tooltip)) == ["Add a bend"]
  tab.press("escape")
  expect tab.texts(role(:tooltip)).is_empty()
  expect tab.is_visible("Play it for me") and lit_keys(tab).is_empty()
}

test "it plays on through an Undo by a Mac's Command key" {
  tab = open_page()
  tab.click("Play it for me")
  tab.press("meta+z")
  expect tab.is_visible("Stop") and lit_keys(tab) == ["A"]
}

test "a straight coast says why it's silent" {
  tab = open_page("/?coast=100_0_200_0")
  tab.key_down("space")
  expect caption_title(tab) == "Silence"
  tab.press_in("Bend 1", "up")
  expect caption_title(tab) == "A tune"
}

test "on a phone, the first hold says why it's silent, and the second plays" {
  tab = open_blank_tab()
  tab.add_touch_screen()
  tab.resize(360, 740)
  tab.visit("/")
  expect caption_title(tab) == "Hold the map" and not tab.overflows_horizontally(css("html"))
  for expected in ["Once more", "A tune"] {
    tab.finger_down(css("#map"), 200.0, 200.0)
    expect caption_title(tab) == expected
    tab.finger_up()
  }
}

test "a take's link says that it was sent and points to Replay, until that's pressed" {
  tab = open_page(short_take_link(Course(koch(), 6.0)))
  expect caption_title(tab) == "A shared take"
  expect tab.is_visible("Someone sent you a take of their walk. Press Replay, below, to hear it.")
  start_replay(tab)
  expect caption_title(tab) == "A beat"
  wait(1200ms)
  expect caption_title(tab) == "Hold Space"
}

test "a zoom leaves a shared take's caption, the briefest walk ends it, and a new link has its own" {
  tab = open_page(short_take_link(Course(koch(), 6.0)))
  tab.press("up")
  expect caption_title(tab) == "A shared take"
  tab.press("g")
  expect caption_title(tab) == "Hold Space"

  // A take can start on a straight coast, and still have something to hear.
  tab.visit(short_take_link(Course(drawing_of([(100, 0), (200, 0)]), 6.0)))
  expect caption_title(tab) == "A shared take"
  tab.visit("/")
  expect caption_title(tab) == "Hold Space"
}
