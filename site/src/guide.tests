import test_tabs { BrowserTab, css, open_blank_tab, role, wait }
import ./course { Course }
import ./drawing { Drawing }
import ./helpers { drawing_of, koch, take_of }
import ./packing { pack }
import ./page_helpers { lit_keys, open_page, start_replay }

with test_tabs

fn title(tab: BrowserTab) -> Text { tab.texts(css(".caption h2"))[0] }

test "played hands-free, a buzz slows into a beat and opens out into a tune" {
  tab = open_page()
  tab.set_frame_rate(2)
  tab.click("Play it for me")
  for expected in ["A buzz", "A beat", "A tune"] {
    expect title(tab) == expected
    wait(12s)
  }

  expect title(tab) == "And so on"
  tab.click("Stop")
  expect title(tab) == "Hold Space" and lit_keys(tab).is_empty()
}

test "a key can be played along with it, and Escape stops it" {
  tab = open_page()
  tab.click("Play it for me")
  tab.press("g")
  expect tab.is_visible("Stop") and lit_keys(tab) == ["A"]
  tab.press("escape")
  expect tab.is_visible("Play it for me") and lit_keys(tab).is_empty()
}

test "one Escape closes a tip and stops it too" {
  tab = open_page()
  tab.click("Play it for me")
  tab.hover("Add a bend")
  wait(500ms)
  expect tab.texts(role(:tooltip)) == ["Add a bend"]
  tab.press("escape")
  expect tab.texts(role(:tooltip)).is_empty()
  expect tab.is_visible("Play it for me") and lit_keys(tab).is_empty()
}

test "it plays on through an Undo by a Mac's Command key" {
  tab = open_page()
  tab.click("Play it for me")
  tab.press("meta+z")
  expect tab.is_visible("Stop") and lit_keys(tab) == ["A"]
}

test "a straight coast says why it's silent" {
  tab = open_page("/?coast=100_0_200_0")
  tab.key_down("space")
  expect title(tab) == "Silence"
  tab.press_in("Bend 1", "up")
  expect title(tab) == "A tune"
}

test "on a phone, the first hold says why it's silent, and the second plays" {
  tab = open_blank_tab()
  tab.add_touch_screen()
  tab.resize(360, 740)
  tab.visit("/")
  expect title(tab) == "Hold the map" and not tab.overflows_horizontally(css("html"))
  for expected in ["Once more", "A tune"] {
    tab.finger_down(css("#map"), 200.0, 200.0)
    expect title(tab) == expected
    tab.finger_up()
  }
}

fn link_to_take(drawing: Drawing) -> Text {
  "/#take={pack(take_of(Course(drawing, 6.0), [], 100))}"
}

test "a take's link says that it was sent and points to Replay, until that's pressed" {
  tab = open_page(link_to_take(koch()))
  expect title(tab) == "A shared take"
  expect tab.is_visible("Someone sent you a take of their walk. Press Replay, below, to hear it.")
  start_replay(tab)
  expect title(tab) == "A beat"
  wait(1200ms)
  expect title(tab) == "Hold Space"
}

test "a zoom leaves a shared take's caption, the briefest walk ends it, and a new link has its own" {
  tab = open_page(link_to_take(koch()))
  tab.press("up")
  expect title(tab) == "A shared take"
  tab.press("g")
  expect title(tab) == "Hold Space"

  // A take can start on a straight coast, and still have something to hear.
  tab.visit(link_to_take(drawing_of([(100, 0), (200, 0)])))
  expect title(tab) == "A shared take"
  tab.visit("/")
  expect title(tab) == "Hold Space"
}
