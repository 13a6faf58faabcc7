// The course as the page knows it, which hears of moves late and paints when it can.
import ./course { Course, Move, ticks_a_second }
import ./drawing { Drawing }
import ./score { Score }
import ./takes { Playback, Recording, Take }

// A busy page can hear of a key after it has painted a later frame. The move still counts from when
// it was made, as far back as this many ticks.
const longest_delay = 2 * ticks_a_second

// The player's own course is put aside until the replay ends.
data Replay { own: Course, began: Int, ticks: Int }

// A recording is `waiting` until there's a walk, and a replay is `cued` until there's sound.
pub type Mode = playing | waiting | recording | cued | replaying
type Activity = playing | waiting | recording(Recording) | cued | replaying(Replay)

pub type Session {
  // No move can come before this one's tick any more.
  pub readonly settled: Playback,
  // The same, carried on to the time that's showing, which is in ticks.
  pub readonly shown: Playback,
  pub readonly time: F64 = 0.0,
  // What the speakers were last given, which they carry on by themselves.
  pub readonly heard: Playback,
  // How many times the traveler has been put somewhere without walking there.
  pub readonly jumps: Int = 0,
  activity: Activity = :playing,
}

pub fn Session.new(take course: Course) -> Session {
  playback = Playback(course, 0)
  Session { settled: playback, shown: playback, heard: playback }
}

pub fn tick_at(time: F64) -> Int { time.floor().to_int_clamped() }

pub fn Session.score(self) -> Score { @shown.course.score_after(@time - @time.floor()) }

pub fn Session.mode(self) -> Mode {
  match @activity {
    :playing => :playing
    :waiting => :waiting
    :recording(_) => :recording
    :cued => :cued
    :replaying(_) => :replaying
  }
}

// How many ticks of a take have gone by.
pub fn Session.elapsed(self) -> Int {
  match @activity {
    :playing | :waiting | :cued => 0
    :recording(recording) => @shown.tick - recording.began
    :replaying(replay) => @shown.tick - replay.began
  }
}

// How many ticks the take that's being replayed has.
pub fn Session.replay_ticks(self) -> Int? {
  if @activity is :replaying(replay) { replay.ticks } else { none }
}

// The player's drawing, place, zoom, followed level and switch, which a replay hides.
fn Session.own_course(self) -> read Course {
  if @activity is :replaying(replay) { replay.own } else { @settled.course }
}

pub fn Session.own_drawing(self) -> Drawing { @own_course().traveler.drawing }

// Moves on to a frame.
pub fn Session.show(edit self, time: F64) {
  // A replay leaves the player's own course alone, as it plays and when it runs out.
  claim if old @mode() == :replaying { identical(@own_course(), old @own_course()) }

  @time = max(@time, time)
  @shown.advance_to(tick_at(time))
  @settled.advance_to(tick_at(time) - longest_delay)
  if @activity is :replaying(replay) and @elapsed() >= replay.ticks { @stop_replay() }
}

// Moves on to the time of an event, which is when whatever follows is done.
pub fn Session.reach(edit self, time: F64) {
  @show(time)
  @settled.advance_to(tick_at(time))
}

pub fn Session.make(edit self, move: Move) {
  // The player has to take over from a replay first.
  require @mode() is not :cued | :replaying

  @settled.make(move)
  @heard = @settled
  @show_settled()
  if edit @activity is :recording(recording) { recording.add(@settled.tick, move) }
  @record_if_walking()
}

// Makes the replay's course the player's. If their drawing was another, this gives it back.
pub fn Session.take_over(edit self) -> Drawing? {
  claim @mode() is not :cued | :replaying
  claim identical(@own_course().traveler, old @settled.course.traveler)
  claim result == if @own_drawing() == old @own_drawing() { none } else { some(old @own_drawing()) }

  if @mode() is not :cued | :replaying { return none }
  earlier = @own_drawing()
  @activity = :playing
  @make(:rest)
  if earlier == @own_drawing() { none } else { earlier }
}

fn Session.show_settled(edit self) {
  @shown = @settled
  @shown.advance_to(tick_at(@time))
}

// Puts the traveler on another course, without a word to the speakers.
fn Session.jump_to(edit self, take playback: Playback) {
  @settled = playback
  @show_settled()
  @jumps += 1
}

pub fn Session.start_at(edit self, take course: Course) {
  @activity = :playing
  @jump_to(Playback(course, @shown.tick))
}

pub fn Session.record(edit self) {
  claim if old @mode() is :cued | :replaying { identical(self, old self) }

  if @activity is :playing { @activity = :waiting }
  @record_if_walking()
}

fn Session.record_if_walking(edit self) {
  if @activity is :waiting and @settled.course.is_walking {
    @activity = :recording(Recording(@settled.course, @settled.tick))
  }
}

// Stops recording, and gives the take if it has a walk in it.
pub fn Session.finish(edit self) -> Take? {
  claim if old @mode() != :recording { result is none }

  if @mode() is :cued | :replaying { return none }
  :recording(recording) = replace(edit @activity, :playing) else return none
  recording.finish(@settled.tick)
}

// Stops the player's walk, and stands by for a replay.
pub fn Session.cue(edit self) {
  // It never interrupts a recording, and it keeps the player's drawing, place, zoom and switch.
  claim @mode() == if old @mode() == :playing { Mode.cued } else { old @mode() }
  claim identical(@own_course().traveler, old @own_course().traveler)
  claim @own_course().zoom == old @own_course().zoom and @own_course().aim == old @own_course().aim
  claim @own_course().is_in_tune == old @own_course().is_in_tune

  if @activity is not :playing { return }
  @make(:rest)
  @activity = :cued
}

// Starts the replay that's cued, or takes the one that's playing back to its first moment.
pub fn Session.replay(edit self, kept: Take, has_sound: Bool = true) {
  // Once a replay or its wait has been ended, it can't start.
  claim if old @mode() is :cued | :replaying {
    @mode() == :replaying
  } else {
    identical(self, old self)
  }

  claim identical(@own_course(), old @own_course())

  // A sound that came later would have only the end of the take, so it's given none of it.
  claim if not has_sound { identical(@heard, old @heard) }

  if @mode() is not :cued | :replaying { return }
  began = @shown.tick
  @activity = :replaying(Replay { own: @own_course(), began, ticks: kept.ticks })
  @jump_to(kept.playback(began))
  if has_sound { @heard = @settled }
}

pub fn Session.stop_replay(edit self) {
  claim @mode() is not :cued | :replaying and identical(@own_course(), old @own_course())

  if @activity is :cued { @activity = :playing }
  :replaying(replay) = @activity else return
  own = Playback(replay.own, @shown.tick)

  // The take's last note dies away as it was, and not with the pitch of the player's own course.
  @heard = @shown
  @heard.make(:rest)
  @activity = :playing
  @jump_to(own)
}
