// The course as the page knows it, which hears of moves late and paints when it can.
import ./course { Course, Move, ticks_a_second }
import ./drawing { Drawing }
import ./score { Score }
import ./takes { Playback, Recording, Take }

// A busy page can hear of a key after it has painted a later frame. The move still counts from when
// it was made, as far back as this many ticks.
const longest_delay = 2 * ticks_a_second

// The player's own course is put aside until the replay ends.
data Replay { own: Course, began: Int, ticks: Int }

// A recording is on from when it's asked for, though it waits for a walk. So is a replay, though it
// waits for the sound. In free play, neither is.
pub table Mode      | is_recording_on: Bool | is_replay_on: Bool {
  free_play         | false                 | false
  waiting_for_walk  | true                  | false
  recording         | true                  | false
  waiting_for_sound | false                 | true
  replaying         | false                 | true
}

// The claims below read this column as the code does, so they wouldn't notice a slip in it.
claim every mode: Mode {
  mode.is_replay_on == (mode is :waiting_for_sound | :replaying)
}

// The mode, with what it has to remember.
type Activity =
  | free_play
  | waiting_for_walk
  | recording(Recording)
  | waiting_for_sound
  | replaying(Replay)

pub type Session {
  // No move can come before this one's tick any more.
  pub readonly settled: Playback,
  // The same, carried on to the time that's showing, which is in ticks.
  pub readonly shown: Playback,
  pub readonly time: F64 = 0.0,
  // What the speakers were last given, which they carry on by themselves.
  pub readonly heard: Playback,
  // How many times the traveler has been put somewhere without walking there.
  pub readonly jumps: Int = 0,
  activity: Activity = :free_play,
}

pub fn Session.new(take course: Course) -> Session {
  playback = Playback(course, 0)
  Session { settled: playback, shown: playback, heard: playback }
}

pub fn tick_at(time: F64) -> Int { time.floor().to_int_clamped() }

pub fn Session.score(self) -> Score { @shown.course.score_after(@time - @time.floor()) }

pub fn Session.mode(self) -> Mode {
  match @activity {
    :free_play => :free_play
    :waiting_for_walk => :waiting_for_walk
    :recording(_) => :recording
    :waiting_for_sound => :waiting_for_sound
    :replaying(_) => :replaying
  }
}

// How many ticks of a take have gone by.
pub fn Session.elapsed(self) -> Int {
  match @activity {
    :free_play | :waiting_for_walk | :waiting_for_sound => 0
    :recording(recording) => @shown.tick - recording.began
    :replaying(replay) => @shown.tick - replay.began
  }
}

// How many ticks the take that's being replayed has.
pub fn Session.replay_ticks(self) -> Int? {
  if @activity is :replaying(replay) { replay.ticks } else { none }
}

// The player's drawing, place, zoom, followed level and switch, which a replay hides.
fn Session.own_course(self) -> read Course {
  if @activity is :replaying(replay) { replay.own } else { @settled.course }
}

pub fn Session.own_drawing(self) -> Drawing { @own_course().traveler.drawing }

// Moves on to a frame.
pub fn Session.show(edit self, time: F64) {
  // A replay leaves the player's own course alone, as it plays and when it runs out.
  claim if old @mode() == :replaying { identical(@own_course(), old @own_course()) }

  @time = max(@time, time)
  @shown.advance_to(tick_at(time))
  @settled.advance_to(tick_at(time) - longest_delay)
  if @activity is :replaying(replay) and @elapsed() >= replay.ticks { @stop_replay() }
}

// Moves on to the time of an event, which is when whatever follows is done.
pub fn Session.reach(edit self, time: F64) {
  @show(time)
  @settled.advance_to(tick_at(time))
}

pub fn Session.make(edit self, move: Move) {
  // The player has to take over from a replay first.
  require not @mode().is_replay_on

  @settled.make(move)
  @heard = @settled
  @show_settled()
  if edit @activity is :recording(recording) { recording.add(@settled.tick, move) }
  @record_if_walking()
}

// Makes the replay's course the player's. If their drawing was another, this gives it back.
pub fn Session.take_over(edit self) -> Drawing? {
  claim not @mode().is_replay_on
  claim identical(@own_course().traveler, old @settled.course.traveler)
  claim result == if @own_drawing() == old @own_drawing() { none } else { some(old @own_drawing()) }

  if not @mode().is_replay_on { return none }
  earlier = @own_drawing()
  @activity = :free_play
  @make(:rest)
  if earlier == @own_drawing() { none } else { earlier }
}

fn Session.show_settled(edit self) {
  @shown = @settled
  @shown.advance_to(tick_at(@time))
}

// Puts the traveler on another course, without a word to the speakers.
fn Session.jump_to(edit self, take playback: Playback) {
  @settled = playback
  @show_settled()
  @jumps += 1
}

pub fn Session.start_at(edit self, take course: Course) {
  @activity = :free_play
  @jump_to(Playback(course, @shown.tick))
}

pub fn Session.start_recording(edit self) {
  claim if old @mode().is_replay_on { identical(self, old self) }

  if @activity is :free_play { @activity = :waiting_for_walk }
  @record_if_walking()
}

fn Session.record_if_walking(edit self) {
  if @activity is :waiting_for_walk and @settled.course.is_walking {
    @activity = :recording(Recording(@settled.course, @settled.tick))
  }
}

// Stops recording, and gives the take if it has a walk in it.
pub fn Session.finish_recording(edit self) -> Take? {
  claim if old @mode() != :recording { result is none }

  if @mode().is_replay_on { return none }
  :recording(recording) = replace(edit @activity, :free_play) else return none
  recording.finish(@settled.tick)
}

// Stops the player's walk, and stands by for a replay.
pub fn Session.wait_for_sound(edit self) {
  // It never interrupts a recording, and it keeps the player's drawing, place, zoom and switch.
  claim @mode() == if old @mode() == :free_play { Mode.waiting_for_sound } else { old @mode() }
  claim identical(@own_course().traveler, old @own_course().traveler)
  claim @own_course().zoom == old @own_course().zoom and @own_course().aim == old @own_course().aim
  claim @own_course().is_in_tune == old @own_course().is_in_tune

  if @activity is not :free_play { return }
  @make(:rest)
  @activity = :waiting_for_sound
}

// Starts the replay that's waiting, or takes the one that's playing back to its first moment.
pub fn Session.replay(edit self, kept: Take, has_sound: Bool = true) {
  // Once a replay or its wait has been ended, it can't start.
  claim if old @mode().is_replay_on { @mode() == :replaying } else { identical(self, old self) }

  claim identical(@own_course(), old @own_course())

  // A sound that came later would have only the end of the take, so it's given none of it.
  claim if not has_sound { identical(@heard, old @heard) }

  if not @mode().is_replay_on { return }
  began = @shown.tick
  @activity = :replaying(Replay { own: @own_course(), began, ticks: kept.ticks })
  @jump_to(kept.playback(began))
  if has_sound { @heard = @settled }
}

pub fn Session.stop_replay(edit self) {
  claim not @mode().is_replay_on and identical(@own_course(), old @own_course())

  if @activity is :waiting_for_sound { @activity = :free_play }
  :replaying(replay) = @activity else return
  own = Playback(replay.own, @shown.tick)

  // The take's last note dies away as it was, and not with the pitch of the player's own course.
  @heard = @shown
  @heard.make(:rest)
  @activity = :free_play
  @jump_to(own)
}
