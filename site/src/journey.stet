// The state of the walk: where the traveler is, what's being held, and how far the map has zoomed.
import browser
import ./course { Course, Move, aim_at, deepest_aim, notches_an_octave, ticks_a_second }
import ./desk
import ./drawing { Drawing }
import ./presets { Preset }
import ./roles { Level, Semitones, Zoom }
import ./score { Score }
import ./session { Session }
import ./takes { Take }

pub const first_drawing = Preset.headland.drawing()

// Here the whole island shows, and all three roles have a level to play them.
pub const first_zoom = 10.5

// Whatever can keep the traveler walking.
pub type Holder = keyboard(code: Text) | pointer(id: Int) | dive
data Hold { holder: Holder, semitones: Semitones }

var session = Session(Course(first_drawing, first_zoom))
var holds: List<Hold> = []

// Whether there's been a walk or a replay since the address was opened.
pub var has_walked = false

// When the player did what's being handled, in ticks.
var event_time: F64? = none

// A slow scroll can come in less than a notch at a time.
var spare_notches = 0.0

pub live heard = @session.heard
pub live time = @session.time
pub live mode = @session.mode()
pub live is_recording_on = @mode.is_recording_on
pub live is_replay_on = @mode.is_replay_on
pub live elapsed = @session.elapsed()
pub live replay_ticks = @session.replay_ticks()
pub live is_walking = @session.shown.course.is_walking
pub live is_in_tune = @session.shown.course.is_in_tune
pub live is_held = not @holds.is_empty()
pub live is_held_by_pointer = @holds.any(it => it.holder is :pointer(_))
pub live is_diving = @holds.any(it => it.holder == :dive)
pub live drawing = @session.shown.course.traveler.drawing
pub live own_drawing = @session.own_drawing()
pub live score = @session.score()
pub live pace = @score.pace
pub live zoom = @pace.zoom
pub live wanted_zoom = @session.shown.course.wanted_zoom()

// What the map and the graphs show. It only changes in a frame, since painting straight after a
// move would hold up the news of it on its way to the speakers.
pub data Picture { score: Score, jumps: Int }
live latest_picture = Picture { score: @score, jumps: @session.jumps }
pub var picture = Picture { score: @session.score(), jumps: 0 }

fn ticks_in(milliseconds: F64) -> F64 { milliseconds * F64(ticks_a_second) / 1000.0 }

pub fn now() -> F64 { ticks_in(window.performance.now()) }

// Whatever `act` does counts from this time. The handlers reach this by way of input.stet.
pub fn as_of(time_stamp: F64, act: fn()) {
  @event_time = ticks_in(time_stamp)
  act()
  @event_time = none
}

fn catch_up() { @session.reach(@event_time else now()) }

// Whatever a replay has reached becomes the player's. Undo can bring their earlier drawing back.
pub fn take_over() {
  catch_up()
  if @session.take_over() is some(earlier) { desk.keep_for_undo(earlier) }
}

fn make(move: Move) {
  take_over()
  @session.make(move)
}

pub fn start_on(first: Drawing) { start_at(Course(first, first_zoom)) }

pub fn start_at(first: Course) {
  release_all()
  catch_up()
  @session.start_at(first)
  @has_walked = false
}

pub fn redraw(changed: Drawing) { make(:redraw(changed)) }

// There's one traveler, so the latest key that's still down sets the pace.
pub fn hold(holder: Holder, raised_by: Semitones = 0) {
  @holds.retain(it => it.holder != holder)
  @holds.push(Hold { holder, semitones: raised_by })
  make(if holder == :dive { :dive } else { :walk(raised_by) })
  @has_walked = true
}

pub fn release(holder: Holder) { release_where(it => it == holder) }

pub fn release_keyboard() { release_where(it => it is :keyboard(_)) }

pub fn release_all() { release_where(_ => true) }

fn release_where(is_let_go: fn(Holder) -> Bool) {
  if not @holds.any(it => is_let_go(it.holder)) { return }
  if @is_diving and is_let_go(:dive) { make(:level_off) }
  @holds.retain(it => not is_let_go(it.holder))
  make(if @holds.last() is some(latest) { :walk(latest.semitones) } else { :rest })
}

pub fn zoom_by(octaves: F64) {
  wanted = octaves * notches_an_octave + @spare_notches
  @spare_notches = wanted - wanted.round()
  notches = wanted.round().to_int_clamped(-deepest_aim, deepest_aim)
  if notches == 0 { return }

  take_over()
  make(:aim((@session.settled.course.aim + notches).clamp(0, deepest_aim)))
}

pub fn zoom_to(wanted: Zoom) { make(:fly_to(aim_at(wanted))) }

// Walks and zooms with no key held, starting from the buzz.
pub fn dive() { hold(:dive) }

// Silences the levels above this one, so that it can be heard on its way from role to role.
pub fn follow(level: Level) { make(:follow(level)) }

pub fn tune(is_on: Bool) { make(:tune(is_on)) }

pub fn start_recording() {
  catch_up()
  @session.start_recording()
}

pub fn finish_recording() -> Take? {
  catch_up()
  @session.finish_recording()
}

pub fn wait_for_sound() {
  if @mode != :free_play { return }
  release_all()
  catch_up()
  @session.wait_for_sound()
}

pub fn replay(kept: Take, has_sound: Bool) {
  catch_up()
  @session.replay(kept, has_sound: has_sound)
  if @mode == :replaying { @has_walked = true }
}

pub fn stop_replay() {
  catch_up()
  @session.stop_replay()
}

task travel {
  run while @session.shown.course.is_moving()
    or @mode is :recording | :replaying
    or @picture != @latest_picture

  loop {
    frame = await Window.next_frame()
    @session.show(ticks_in(frame))
    @picture = @latest_picture
  }
}

// A key that's let go in another window is never reported.
task release_on_leaving {
  loop {
    await Window.wait_for(["blur", "visibilitychange"])
    release_all()
    stop_replay()
  }
}
