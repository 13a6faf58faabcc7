import test_tabs { BrowserTab, TestColor, css, wait }
import ./page_helpers {
  bends_shown, caption_title, draw_along, headland_link, hold_for, level_circle, level_shown,
  lit_keys, open_page, points_of, preset_shown, readout, record_space, record_walk_rest_walk,
  settle, start_replay,
}

with test_tabs

const fjords_link = "/?coast=52_30_112_46_128_-34_164_16_214_62_256_28"

// The colors of the map on a coarse grid, which differ from one place on the coast to another.
fn map_colors(tab: BrowserTab) -> List<TestColor> {
  List.filled_by(24, i => tab.color_at(css("#map"), F64(200 + i % 6 * 100), F64(60 + i / 6 * 130)))
}

test "a replay shows the take's walks, rests and keys, and its progress" {
  set_time_limit(120s)
  tab = open_page()
  expect tab.is_disabled("Replay")
  record_walk_rest_walk(tab)
  tab.reload()
  tab.set_frame_rate(25)
  start_replay(tab)
  expect level_shown(tab, 1) == "Level 1 melody 11.3 s 15 segments" and lit_keys(tab) == ["A"]
  expect tab.is_disabled("Record")
  wait(3950ms)
  expect lit_keys(tab) == ["A"]
  wait(100ms)
  expect lit_keys(tab).is_empty()
  wait(450ms)
  expect readout(tab) == "Replaying 0:04.5 of 0:07.0"
  wait(450ms)
  expect level_shown(tab, 1) == "Level 1 melody 11.3 s 15 segments" and lit_keys(tab).is_empty()
  wait(100ms)
  expect level_shown(tab, 1) == "Level 1 melody 5.66 s 15 segments" and lit_keys(tab) == ["K"]
  expect tab.attribute(css("progress"), "max") == "700"
  wait(1900ms)
  expect lit_keys(tab) == ["K"]
  wait(100ms)
  expect lit_keys(tab).is_empty() and readout(tab) == "Your take 0:07.0"
  expect level_shown(tab, 1) == "Level 1 melody 11.3 s 15 segments"
}

// This follows level 3 from 1 s, zooms in from 2 s, and is on Snowflake from 4.5 s to 5.5 s.
fn record_follow_zoom_draw(tab: BrowserTab) {
  tab.click("Record")
  tab.key_down("space")
  wait(1s)
  tab.click(level_circle(3))
  wait(1s)
  for _ in 0..4 { tab.press("up") }
  settle()
  tab.click("Snowflake")
  wait(1s)
  tab.key_up("space")
  tab.click("Finish")
}

test "a replay follows, zooms and draws, and leaves my drawing, zoom, address and Undo alone" {
  set_time_limit(120s)
  tab = open_page()
  record_follow_zoom_draw(tab)
  tab.click("Fjords")
  tab.click("Buzz")
  start_replay(tab)
  expect preset_shown(tab) == ["Headland"] and tab.attribute("Tune", "aria-pressed") == "true"
  expect tab.count(css(".silenced")) == 0
  wait(1500ms)
  expect level_shown(tab, 3) == "Level 3 rhythm 2.21 Hz 375 segments"
  expect tab.count(css(".silenced")) == 2 and tab.address() == fjords_link
  wait(2800ms)
  expect level_shown(tab, 3) == "Level 3 melody 1.81 s 375 segments"
  wait(700ms)
  expect level_shown(tab, 3) == "Level 3 melody 2.83 s 192 segments"
  wait(3s)
  expect preset_shown(tab) == ["Fjords"] and tab.address() == fjords_link
  expect level_shown(tab, 1) == "Level 1 tone 128 Hz 21 segments"
  tab.click("Undo")
  expect preset_shown(tab) == ["Snowflake"]
}

test "holding a key takes over from the replay's place, and one Undo brings my drawing back" {
  set_time_limit(120s)
  tab = open_page()
  record_follow_zoom_draw(tab)
  tab.click("Fjords")
  start_replay(tab)
  wait(500ms)
  hold_for(tab, "d", 2s)
  expect level_shown(tab, 1) == "Level 1 melody 8.98 s 15 segments"
    and tab.address() == headland_link
  expect readout(tab) == "Your take 0:05.5"

  // The graphs are of the traveler's place, which is where these two walks lead.
  other = open_page()
  hold_for(other, "space", 530ms)
  hold_for(other, "d", 2s)
  for graph in [".melody polyline", ".rhythm polyline"] {
    expect points_of(tab, graph) == points_of(other, graph)
  }

  tab.click("Undo")
  expect preset_shown(tab) == ["Fjords"] and tab.address() == fjords_link
}

// With this, Headland's take is replaying, and my own drawing is Fjords.
fn replaying_over_fjords() -> BrowserTab {
  tab = open_page()
  record_space(tab, 1s)
  tab.click("Fjords")
  start_replay(tab)
  wait(300ms)
  tab
}

type Way = map | screen_key | dive | wheel | arrow | stop | follow | drag | nudge | preset

fn take_over(tab: BrowserTab, way: Way) {
  match way {
    :map => tab.click(css("#map"))
    :screen_key => tab.tap("G")
    :dive => tab.click("Play it for me")
    :wheel => tab.scroll_by(css("#map"), 0.0, -100.0)
    :arrow => tab.press("up")
    :stop => tab.click("Beat")
    :follow => tab.click(level_circle(3))
    :drag => draw_along(tab, [(62, 34), (62, 50)])
    :nudge => tab.press_in("Bend 1", "up")
    :preset => tab.click("Snowflake")
  }
}

test "any walk, zoom, follow or change of drawing takes over, and Undo leads back to my drawing" {
  set_time_limit(120s)
  tab = replaying_over_fjords()
  way = Way.all[each(0..Way.all.size)]
  take_over(tab, way)
  expect readout(tab) == "Your take 0:01.0" and lit_keys(tab).is_empty() == (way != :dive)
  if way is :drag | :nudge | :preset { tab.click("Undo") }
  expect preset_shown(tab) == ["Headland"] and tab.address() == headland_link
  tab.click("Undo")
  expect preset_shown(tab) == ["Fjords"]
}

type Ending = button | escape | leaving | running_out

test "however a replay stops, my own place, zoom and followed level come back" {
  set_time_limit(120s)
  tab = open_page()
  record_space(tab, 1s)
  tab.click("Fjords")
  tab.scroll_by(css("#map"), 0.0, -1000.0)
  hold_for(tab, "g", 2s)
  tab.click(level_circle(5))
  wait(500ms)
  before = (map_colors(tab), tab.texts(css(".rung")), tab.count(css(".silenced")))
  start_replay(tab)
  wait(300ms)
  expect map_colors(tab) != before.0
  match each(Ending.button, :escape, :leaving, :running_out) {
    :button => tab.click("Stop replay")
    :escape => tab.press("escape")
    :leaving => {
      tab.hide()
      tab.show()
    }
    :running_out => wait(800ms)
  }

  expect (map_colors(tab), tab.texts(css(".rung")), tab.count(css(".silenced"))) == before
  expect lit_keys(tab).is_empty() and tab.address() == fjords_link
}

test "the volume, scrolling the panel and copying a link don't take over" {
  tab = replaying_over_fjords()
  tab.type("Volume", "20")
  tab.scroll_by(css("h1"), 0.0, 100.0)
  tab.click("Copy a link to this coast")
  expect tab.copied() is some(address) and address.ends_with(headland_link)
  expect tab.is_visible("Stop replay") and tab.address() == fjords_link
}

test "Undo during a replay brings back my drawing, and Redo isn't lost to one" {
  tab = replaying_over_fjords()
  tab.click("Undo")
  expect preset_shown(tab) == ["Fjords"] and tab.is_visible("Replay")
  tab.click("Breakers")
  tab.click("Undo")
  start_replay(tab)
  tab.click("Redo")
  expect bends_shown(tab) == [(120, 56), (176, -36)] and tab.is_visible("Replay")
}

test "a replay stops my own walk, and can't start while recording" {
  tab = open_page()
  record_space(tab, 500ms)
  wait(500ms)
  tab.click("Record")
  expect tab.is_disabled("Replay")
  wait(500ms)
  tab.click("Finish")
  tab.click("Play it for me")
  start_replay(tab)
  wait(1s)
  expect lit_keys(tab).is_empty() and tab.is_visible("Play it for me")
}

// Time stands still between a test's steps, so the sound is still loading after this.
fn wait_for_sound(tab: BrowserTab) {
  tab.reload()
  tab.click("Replay")
  expect readout(tab) == "Waiting for the sound"
}

fn expect_no_replay(tab: BrowserTab) {
  expect readout(tab) == "Your take 0:05.0"
  always(() => readout(tab) == "Your take 0:05.0", () => wait(2500ms))
}

fn recorded_five_seconds() -> BrowserTab {
  tab = open_page()
  tab.set_frame_rate(1)
  record_space(tab, 5s)
  tab.click("Fjords")
  tab
}

test "a replay says that it's waiting for the sound, and then starts from its first moment" {
  tab = recorded_five_seconds()
  wait_for_sound(tab)
  expect caption_title(tab) == "One moment" and preset_shown(tab) == ["Fjords"]
  expect tab.is_visible("Stop replay") and tab.is_disabled("Record")
  wait(20ms)
  expect readout(tab) == "Replaying 0:00.0 of 0:05.0" and preset_shown(tab) == ["Headland"]
}

test "whatever takes over from a replay ends the wait for its sound, and it never starts" {
  set_time_limit(120s)
  tab = recorded_five_seconds()
  for way in Way.all {
    tab.click("Headland")
    wait_for_sound(tab)
    take_over(tab, way)
    expect_no_replay(tab)
  }
}

type Interruption = button | escape | leaving | key | switch | undo | redo

test "a button, a key or leaving the window ends the wait for the sound, and the replay never starts" {
  set_time_limit(120s)
  tab = recorded_five_seconds()
  for interruption in Interruption.all {
    tab.reload()
    for label in ["Breakers", "Fjords", "Snowflake", "Undo", "Replay"] { tab.click(label) }
    expect readout(tab) == "Waiting for the sound"
    match interruption {
      :button => tab.click("Stop replay")
      :escape => tab.press("escape")
      :leaving => {
        tab.hide()
        tab.show()
      }
      :key => tab.press("g")
      :switch => tab.click("In tune")
      :undo => tab.click("Undo")
      :redo => tab.click("Redo")
    }

    expect_no_replay(tab)
  }
}

test "letting go of a key that was down before Replay was pressed doesn't end the wait" {
  tab = recorded_five_seconds()
  tab.reload()
  tab.key_down("g")
  tab.click("Replay")
  expect lit_keys(tab).is_empty()
  tab.key_up("g")
  wait(30ms)
  expect readout(tab).starts_with("Replaying")
}
