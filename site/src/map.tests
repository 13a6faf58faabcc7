import test_tabs { BrowserTab, TestColor, css, wait }
import ./page_helpers { hold_for, open_page, record_space, settle, start_replay }
import ./presets { Preset }
import ./roles { Pace, Zoom }
import ./survey { Survey }
import ./traveler { Traveler }

with test_tabs

const land = TestColor { r: 70, g: 90, b: 20, a: 153 }
const lantern = TestColor { r: 255, g: 250, b: 235, a: 255 }

fn color_near_middle(tab: BrowserTab, offset: Point) -> TestColor {
  box = tab.bounding_box(css("#map"))
  tab.color_at(css("#map"), box.width / 2.0 + offset.x, box.height / 2.0 - offset.y)
}

fn survey_after(tab: BrowserTab, zoom: Zoom, seconds: F64) -> Survey {
  var traveler = Traveler(Preset.headland.drawing())
  traveler.walk(Pace { in_drawing: 5, zoom }, seconds)
  Survey(traveler, zoom, tab.bounding_box(css("#map")).height / 2.0)
}

test "the page opens on an island, with open sea around it" {
  tab = open_page()
  expect color_near_middle(tab, Point {}) == land
  expect color_near_middle(tab, Point { x: -450.0 }).a == 0
}

test "the traveler is drawn where the walk has got to" {
  tab = open_page()
  later = survey_after(tab, 10.5, 2.0).traveler_place()
  expect color_near_middle(tab, later) != lantern
  tab.key_down("space")
  wait(2s)
  expect color_near_middle(tab, later) == lantern
}

test "level 1 is lit in the color of its role" {
  tab = open_page()

  // On a sharp screen, even the thinnest line covers whole pixels.
  tab.resize(1280, 800, pixel_ratio: 2.0)
  stops: List<(Text, Zoom, Int)> = [("Beat", 6.5, 138), ("Buzz", 0.0, 227)]
  for (stop, zoom, green) in stops {
    tab.click(stop)
    settle()
    middle = survey_after(tab, zoom, 0.0).nearby(1, 0.0)[0].place(Point { x: 0.5 })
    expect (color_near_middle(tab, middle).g - green).abs() < 10
  }
}

// Whether each of twelve spots, spread over the map, is land. The sea's contours are all fainter.
fn spots_of_land(tab: BrowserTab) -> List<Bool> {
  List.filled_by(12, i => {
    (x, y) = (120.0 + 230.0 * F64(i % 4), 40.0 + 240.0 * F64(i / 4))
    tab.color_at(css("#map"), x, y).a >= land.a
  })
}

// A narrow fjord can run between those spots, so this looks closer.
fn shows_sea(tab: BrowserTab) -> Bool {
  for y in 20..560 by 60 {
    for x in 20..930 by 60 {
      if tab.color_at(css("#map"), F64(x), F64(y)).a < land.a { return true }
    }
  }

  false
}

test "land and sea don't trade colors in any frame, deep in Fjords, on the way in or out" {
  set_time_limit(120s)
  tab = open_page()
  tab.resize(1280, 846)  // This makes the map tall enough for all of the spots.
  tab.click("Fjords")
  island = spots_of_land(tab)
  tab.scroll_by(css("#map"), 0.0, -11_000.0)
  settle()

  // These take the ruler from 3×10⁻¹¹ m to about 10⁻¹³ m.
  var before = spots_of_land(tab)
  for arrow in ["up", "down"] {
    for _ in 0..22 {
      tab.press(arrow)
      wait(100ms)
      after = spots_of_land(tab)
      expect after.has(true) and (after.has(false) or shows_sea(tab))

      // The shore slides over a few of the spots in a frame, and a trade changes nearly all.
      expect List.filled_by(12, i => after[i] != before[i]).count(it => it) <= 4
      before = after
    }
  }

  tab.click("Tune")
  settle()
  expect spots_of_land(tab) == island
}

test "a replay shows an island, even from deep in another part of the coast" {
  set_time_limit(120s)
  tab = open_page()
  tab.set_frame_rate(2)
  tab.click("Fjords")
  record_space(tab, 1s)
  for depth in [12_000.0, 4000.0, 4000.0] {
    tab.scroll_by(css("#map"), 0.0, -depth)
    hold_for(tab, "space", 3s)
    start_replay(tab)
    expect color_near_middle(tab, Point { x: -460.0, y: 250.0 }).a < land.a
    tab.press("escape")
  }
}
