// The state of the walk: where the traveler is, what's being held, and how far the map has zoomed.
import ./drawing { Drawing }
import ./presets { Preset }
import ./roles { Level, Pace, Semitones, Zoom, deepest_zoom, main_role }
import ./score { Score }
import ./traveler { Traveler }

// Here the whole island shows, and all three roles have a level to play them.
pub const first_zoom = 10.5

const zoom_easing_seconds = 0.22
const dive_octaves_per_second = 0.4

// A flight through more octaves than this would only be a flicker.
const longest_flight = 16.0

// Whatever can keep the traveler walking.
pub type Holder = keyboard(code: Text) | pointer(id: Int) | dive
data Hold { holder: Holder, semitones: Semitones }

pub var traveler = Traveler(Preset.headland.drawing())
pub var zoom: Zoom = first_zoom
pub var wanted_zoom: Zoom = first_zoom
var holds: List<Hold> = []
var first_level: Level = 1

// This outlasts the key that chose it, so that a note doesn't change pitch as it fades.
var semitones: Semitones = 0

pub live is_walking = not @holds.is_empty()
pub live is_diving = @holds.any(it => it.holder == :dive)
pub live drawing = @traveler.drawing
pub live pace = Pace { in_drawing: @drawing.segment_count(), zoom: @zoom, semitones: @semitones }
pub live score = Score { traveler: @traveler, pace: @pace, first_level: @first_level }

pub fn start_on(first: Drawing) { @traveler = Traveler(first) }

pub fn redraw(changed: Drawing) { @traveler.move_to(changed) }

// There's one traveler, so the latest key that's still down sets the pace.
pub fn hold(holder: Holder, raised_by: Semitones = 0) {
  release(holder)
  @holds.push(Hold { holder, semitones: raised_by })
  @semitones = raised_by
}

pub fn release(holder: Holder) { release_where(it => it == holder) }

pub fn release_keyboard() { release_where(it => it is :keyboard(_)) }

pub fn release_all() { @holds.clear() }

fn release_where(is_let_go: fn(Holder) -> Bool) {
  @holds.retain(it => not is_let_go(it.holder))
  if @holds.last() is some(latest) { @semitones = latest.semitones }
}

pub fn zoom_by(octaves: F64) {
  @wanted_zoom = (@wanted_zoom + octaves).clamp(0.0, deepest_zoom)
}

pub fn zoom_to(wanted: Zoom) {
  @wanted_zoom = wanted
  @zoom = min(@zoom, wanted + longest_flight)
}

// Walks and zooms with no key held, starting from the buzz.
pub fn dive() {
  (@zoom, @wanted_zoom, @first_level) = (0.0, 0.0, 1)
  hold(:dive)
}

// Silences the levels above this one, so that it can be heard on its way from role to role.
pub fn follow(level: Level) { @first_level = level }

// Otherwise a level that had slid out of hearing could silence the page, with nothing to say why.
task stop_following {
  run while @first_level > 1 and main_role(@pace.octave(@first_level)) is :too_slow | :too_fast

  @first_level = 1
}

task travel {
  run while @is_walking or @zoom != @wanted_zoom

  var last_frame = await Window.next_frame()
  loop {
    now = await Window.next_frame()
    seconds = min((now - last_frame) / 1000.0, 1.0)
    last_frame = now
    if @is_walking { @traveler.walk(@pace, seconds) }
    if @is_diving { zoom_by(dive_octaves_per_second * seconds) }
    ease_zoom(seconds)
  }
}

fn ease_zoom(seconds: F64) {
  gap = (@zoom - @wanted_zoom) * (-seconds / zoom_easing_seconds).exp()
  @zoom = if gap.abs() < 0.002 {
    @wanted_zoom
  } else {
    (@wanted_zoom + gap).clamp(0.0, deepest_zoom)
  }
}

// A key that's let go in another window is never reported.
task release_on_leaving {
  loop {
    await Window.wait_for(["blur", "visibilitychange"])
    release_all()
  }
}
