// The course as the page knows it, which hears of moves late and paints when it can.
import ./course { Course, Move, ticks_a_second }
import ./score { Score }
import ./takes { Playback, Recording, Take }

// A busy page can hear of a key after it has painted a later frame. The move still counts from when
// it was made, as far back as this many ticks.
const longest_delay = 2 * ticks_a_second

pub type Mode = playing | waiting | recording
type Activity = playing | waiting | recording(Recording)

pub type Session {
  // No move can come before this one's tick any more.
  pub readonly settled: Playback,
  // The same, carried on to the time that's showing, which is in ticks.
  pub readonly shown: Playback,
  pub readonly time: F64 = 0.0,
  // What the speakers were last given, which they carry on by themselves.
  pub readonly heard: Playback,
  activity: Activity = :playing,
}

pub fn Session.new(take course: Course) -> Session {
  playback = Playback(course, 0)
  Session { settled: playback, shown: playback, heard: playback }
}

pub fn tick_at(time: F64) -> Int { time.floor().to_int_clamped() }

pub fn Session.score(self) -> Score { @shown.course.score_after(@time - @time.floor()) }

pub fn Session.mode(self) -> Mode {
  match @activity {
    :playing => :playing
    :waiting => :waiting
    :recording(_) => :recording
  }
}

// How many ticks of a take have gone by.
pub fn Session.elapsed(self) -> Int {
  match @activity {
    :playing | :waiting => 0
    :recording(recording) => @shown.tick - recording.began
  }
}

// Moves on to a frame.
pub fn Session.show(edit self, time: F64) {
  @time = max(@time, time)
  @shown.advance_to(tick_at(time))
  @settled.advance_to(tick_at(time) - longest_delay)
}

// Moves on to the time of an event, which is when whatever follows is done.
pub fn Session.reach(edit self, time: F64) {
  @show(time)
  @settled.advance_to(tick_at(time))
}

pub fn Session.make(edit self, move: Move) {
  @settled.make(move)
  (@shown, @heard) = (@settled, @settled)
  @shown.advance_to(tick_at(@time))
  if edit @activity is :recording(recording) { recording.add(@settled.tick, move) }
  @record_if_walking()
}

pub fn Session.record(edit self) {
  if @activity is :playing { @activity = :waiting }
  @record_if_walking()
}

fn Session.record_if_walking(edit self) {
  if @activity is :waiting and @settled.course.is_walking {
    @activity = :recording(Recording(@settled.course, @settled.tick))
  }
}

// Stops recording, and gives the take if it has a walk in it.
pub fn Session.finish(edit self) -> Take? {
  :recording(recording) = replace(edit @activity, :playing) else return none
  recording.finish(@settled.tick)
}
