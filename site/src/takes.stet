// A take is where a walk began and every move that was made, which is enough to play it again.
import ./course { Course, Move, aim_at, ticks_a_second }

pub const longest_take = 120 * ticks_a_second

pub data Timed { tick: Int, move: Move }

// The moves are timed from the start, and the take lasts for `ticks`.
pub type Take {
  pub readonly start: Course,
  pub readonly moves: List<Timed>,
  pub readonly ticks: Int,
}
  claim @start.is_walking and 0 < @ticks <= longest_take
  claim every timed in @moves { 0 <= timed.tick < @ticks }
  claim every index in 1..@moves.size { @moves[index - 1].tick <= @moves[index].tick }

pub fn Take.of(take start: Course, take moves: List<Timed>, ticks: Int) -> Take? {
  if not (start.is_walking and 0 < ticks <= longest_take) { return none }
  if not moves.all(timed => 0 <= timed.tick < ticks) { return none }
  for index in 1..moves.size {
    if moves[index - 1].tick > moves[index].tick { return none }
  }

  Take { start, moves, ticks }
}

// Where the take starts, held still.
pub fn Take.first_moment(self) -> Course {
  Course { ..@start, aim: aim_at(@start.zoom), is_walking: false, is_diving: false }
}

// A take that's still being played. It began at this tick of the page's.
pub type Recording { start: Course, pub readonly began: Int, moves: List<Timed> = [] }

pub fn Recording.new(take start: Course, began: Int) -> Recording { Recording { start, began } }

pub fn Recording.add(edit self, tick: Int, take move: Move) {
  // Only a tick's last aim has any effect, and a wheel can send several.
  if move is :aim(_) and @moves.last() is some(last) {
    if last.move is :aim(_) and last.tick == tick - @began { _ = @moves.pop() }
  }

  @moves.push(Timed { tick: tick - @began, move })
}

// The take ends with its last walk, so there's none if no walk lasted a tick.
pub fn Recording.finish(self, tick: Int) -> Take? {
  limit = min(tick - @began, longest_take)
  var is_walking = true, since = 0, ticks = 0
  for timed in @moves {
    if timed.tick >= limit { break }
    if is_walking and timed.tick > since { ticks = timed.tick }
    is_walking = match timed.move {
      :walk(_) | :dive => true
      :rest => false
      else => is_walking
    }

    since = timed.tick
  }

  if is_walking { ticks = limit }
  Take.of(@start, @moves.filter(timed => timed.tick < ticks), ticks)
}

// A course at some tick, and the moves that it will make by itself.
pub type Playback {
  pub readonly course: Course,
  pub readonly tick: Int,
  moves: List<Timed> = [],
  done: Size = 0,
}

pub fn Playback.new(take course: Course, tick: Int) -> Playback { Playback { course, tick } }

// Plays a take from this tick on, and then rests.
pub fn Take.playback(self, began: Int) -> Playback {
  var moves = @moves.map(timed => Timed { ..timed, tick: began + timed.tick })
  moves.push(Timed { tick: began + @ticks, move: :rest })
  var playback = Playback { course: @start, tick: began, moves }
  playback.advance_to(began)
  playback
}

// When a take's playback ends. A walk that's being played has no end yet.
pub fn Playback.last_tick(self) -> Int? { @moves.last()?.tick }

// It never goes back.
pub fn Playback.advance_to(edit self, tick: Int) {
  while @done < @moves.size and @moves[@done].tick <= tick {
    @coast_to(@moves[@done].tick)
    @course.make(@moves[@done].move)
    @done += 1
  }

  @coast_to(tick)
}

fn Playback.coast_to(edit self, tick: Int) {
  @course.advance(tick - @tick)
  @tick = max(@tick, tick)
}

// A move from outside takes the place of all those that were still to come.
pub fn Playback.make(edit self, move: Move) {
  @course.make(move)
  (@moves, @done) = ([], 0)
}
