// The course as the page knows it, which hears of moves late and paints when it can.
import ./course { Course, Move, ticks_a_second }
import ./score { Score }

// A busy page can hear of a key after it has painted a later frame. The move still counts from when
// it was made, as far back as this many ticks.
const longest_delay = 2 * ticks_a_second

pub type Session {
  // No move can come before this tick any more.
  settled: Course,
  pub readonly settled_tick: Int = 0,
  // That course, carried on to the time that's showing, which is in ticks.
  pub readonly shown: Course,
  pub readonly time: F64 = 0.0,
}

pub fn Session.new(take course: Course) -> Session { Session { settled: course, shown: course } }

pub fn tick_at(time: F64) -> Int { time.floor().to_int_clamped() }

pub fn Session.score(self) -> Score { @shown.score_after(@time - @time.floor()) }

// Moves on to a frame.
pub fn Session.show(edit self, time: F64) {
  if time <= @time { return }
  @shown.advance(tick_at(time) - tick_at(@time))
  @time = time
  @settle(tick_at(time) - longest_delay)
}

// Moves on to the time of an event, which is when the moves that follow are made.
pub fn Session.reach(edit self, time: F64) {
  @show(time)
  @settle(tick_at(time))
}

fn Session.settle(edit self, tick: Int) {
  @settled.advance(tick - @settled_tick)
  @settled_tick = max(@settled_tick, tick)
}

// The course that the next move is made on.
pub fn Session.course(self) -> read Course { @settled }

pub fn Session.make(edit self, move: Move) {
  @settled.make(move)
  @shown = @settled
  @shown.advance(tick_at(@time) - @settled_tick)
}
