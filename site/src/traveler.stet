// Where the traveler is. A float would run out of precision after some twenty levels, so this is an
// odometer with a wheel for each level, which says which segment of that level's copy they're on.
import random
import ./coast { side_count }
import ./drawing { Drawing }
import ./roles { Level, Pace }

// With the fewest segments, the deepest zoom reaches level 640 or so.
pub const wheel_count = 700

// A position is worked out to this many levels below the one that's asked about.
const precision = 12

// A walk is rounded to whole segments of a level with this rate, which take under a nanosecond.
const finest_octave = 30.0

pub type Traveler { pub readonly drawing: Drawing, pub readonly side: Int, wheels: List<Int> }
  // The traveler is on a real segment of every level.
  claim 0 <= @side < side_count and @wheels.size == wheel_count
  claim every wheel in @wheels { 0 <= wheel <= @drawing.bends.size }

// The traveler starts just past a corner. On the corner itself, every zoom would look the same.
pub fn Traveler.new(take drawing: Drawing) -> Traveler {
  var chance = random.new(1)
  var wheels = List.filled(wheel_count, 0)
  for index in 3..wheel_count { wheels[index] = chance.below(drawing.segment_count()) }
  Traveler { drawing, side: 0, wheels }
}

// This is none if the place isn't on the drawing's coast.
pub fn Traveler.at(take drawing: Drawing, side: Int, take wheels: List<Int>) -> Traveler? {
  if not (0 <= side < side_count and wheels.size == wheel_count) { return none }
  if not wheels.all(wheel => 0 <= wheel < drawing.segment_count()) { return none }
  Traveler { drawing, side, wheels }
}

// Moves to about the same place on the coast that another drawing makes.
pub fn Traveler.move_to(edit self, take drawing: Drawing) {
  (before, after) = (@drawing.segment_count(), drawing.segment_count())
  @wheels = @wheels.map(wheel => (2 * wheel + 1) * after / (2 * before))
  @drawing = drawing
}

// Which segment of the drawing the traveler is on, in this level's copy.
pub fn Traveler.segment(self, level: Level) -> Int { @wheels[level - 1] }

// How far through this level's copy the traveler is, from 0 to 1.
pub fn Traveler.phase(self, level: Level) -> F64 {
  count = F64(@drawing.segment_count())
  var phase = 0.0
  for finer in reverse level..level + precision { phase = (F64(@segment(finer)) + phase) / count }
  phase
}

// A negative time walks backward.
pub fn Traveler.walk(edit self, pace: Pace, seconds: F64) {
  level = pace.level_at(finest_octave)
  segments = seconds * pace.octave(level).exp2() * F64(pace.in_drawing)
  @step(level, segments.round().to_int() else panic("a walk is a few seconds at most"))
}

fn Traveler.step(edit self, level: Level, segments: Int) {
  count = @drawing.segment_count()
  var carry = segments
  for index in reverse 0..level {
    if carry == 0 { return }
    turned = @wheels[index] + carry
    @wheels[index] = turned.floor_mod(count)
    carry = turned.floor_div(count)
  }

  @side = (@side + carry).floor_mod(side_count)
}
