// Steps and questions that the page tests share.
import test_tabs { BrowserTab, becomes_true, css, open_tab, wait }
import ./course { Course, Move }
import ./helpers { take_of }
import ./packing { pack }

pub const headland_link = "/?coast=62_34_132_68_178_14_226_-30"

// The link to a take of one second, which starts on this course.
pub fn short_take_link(start: Course, moves: [(Int, Move)] = [], page: Str = "/") -> Text {
  "{page}#take={pack(take_of(start, moves, 100))}"
}

// Every frame paints the map, so a low frame rate keeps the tests quick.
pub fn open_page(address: Str = "/") -> BrowserTab {
  tab = open_tab(address)
  tab.set_frame_rate(10)
  wait(200ms)
  tab
}

pub fn lit_keys(tab: BrowserTab) -> List<Text> { tab.texts(css(".keys [aria-pressed=true]")) }

pub fn caption_title(tab: BrowserTab) -> Text {
  [title] = tab.texts(css(".caption h2")) else panic("the page has one caption")
  title
}

pub fn preset_shown(tab: BrowserTab) -> List<Text> {
  tab.texts(css(".presets [aria-pressed=true]"))
}

// The ruler, the length of the coast and its dimension.
pub fn measurements(tab: BrowserTab) -> List<Text> { tab.texts(css(".sea dd")) }

// Waits for the map to finish zooming.
pub fn settle() { wait(2500ms) }

// The points of an SVG polyline or polygon, as (x, y).
pub fn points_of(tab: BrowserTab, selector: Str) -> List<(F64, F64)> {
  points = tab.attribute(css(selector), "points") else panic("{selector} has no points")
  points.split(' ').list().map(point => {
    (x, some(y)) = point.cut(',') else panic("{point} isn't a point")
    (x.to_float() else panic("x isn't a number"), y.to_float() else panic("y isn't a number"))
  })
}

// The bends on the paper, with y pointing up.
pub fn bends_shown(tab: BrowserTab) -> List<(Int, Int)> {
  corners = points_of(tab, "#paper .shape")
  corners[1..corners.size - 1].map(((x, y)) => (x.to_int_clamped(), (-y).to_int_clamped()))
}

// Presses the paper at the first place and drags through the others, without letting go.
pub fn press_along(tab: BrowserTab, places: [(Int, Int)]) {
  for index, (x, y) in places {
    tab.point_at(css("#paper"), F64(x), F64(-y))
    if index == 0 { tab.pointer_down() }
  }
}

pub fn draw_along(tab: BrowserTab, places: [(Int, Int)]) {
  press_along(tab, places)
  tab.pointer_up()
}

pub fn hold_for(tab: BrowserTab, key: Str, time: Duration) {
  tab.key_down(key)
  wait(time)
  tab.key_up(key)
}

// What the page says about the take, and its time.
pub fn readout(tab: BrowserTab) -> Text { tab.texts(css(".readout span")).join(" ").trim() }

pub fn record_space(tab: BrowserTab, time: Duration) {
  tab.click("Record")
  hold_for(tab, "space", time)
  tab.click("Finish")
}

// This take has four seconds of Space, one of rest and two of K.
pub fn record_walk_rest_walk(tab: BrowserTab) {
  tab.click("Record")
  wait(3s)
  hold_for(tab, "space", 4s)
  wait(1s)
  hold_for(tab, "k", 2s)
  wait(3s)
  tab.click("Finish")
}

// The circle that has a level's number, as a target.
pub fn level_circle(level: Int) -> Text { css(".rung b", text: "Level {level}") }

// The whole text of a level's place on the rail.
pub fn level_shown(tab: BrowserTab, level: Int) -> Text {
  tab.texts(css(".rung")).first_where(it => it.starts_with("Level {level} "))
    else panic("level {level} isn't on the rail")
}

// A page's first replay waits a moment for the sound to start.
pub fn start_replay(tab: BrowserTab) {
  tab.click("Replay")
  wait(30ms)
}

pub fn saved_file(tab: BrowserTab) -> List<u8> {
  before = tab.downloads().size
  tab.click("Save sound")
  _ = becomes_true(5s, () => tab.is_visible("Save sound"))
  (tab.downloads().get(before) else panic("no file came")).body
}
