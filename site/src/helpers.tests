import ./coast { side_count }
import ./course { Aim, Course, Move }
import ./drawing { Bend, Drawing }
import ./roles { Pace, Semitones }
import ./score { Score }
import ./takes { Take, Timed }
import ./traveler { Traveler }

pub fn bends_at(places: [(Int, Int)]) -> List<Bend> { places.map(((x, y)) => Bend { x, y }) }

pub fn drawing_of(places: [(Int, Int)]) -> Drawing {
  Drawing(bends_at(places)) catch flaw { panic("this drawing is {flaw.name}") }
}

// The drawing that makes Koch's snowflake. Its four segments are each a third of the whole.
pub fn koch() -> Drawing { drawing_of([(100, 0), (150, 87), (200, 0)]) }

// Any drawing that someone could make, for tests with generated inputs. Most lists of bends are too
// wild, so these are pulled toward a straight line until they're accepted.
pub data AnyDrawing { first: Bend, second: Bend, others: List<Bend> }

pub fn AnyDrawing.drawing(self) -> Drawing {
  bends = [@first, @second] + @others[..min(@others.size, 5)]
  for tenths in reverse 0..=10 {
    tamed = List.filled_by(bends.size, i => {
      even_x = 300 * (i + 1) / (bends.size + 1)
      Bend { x: even_x + (bends[i].x - even_x) * tenths / 10, y: bends[i].y * tenths / 10 }
    })

    return Drawing(tamed) catch _ { continue }
  }

  panic("a straight line is always accepted")
}

// Its corners' heights are 1/3, 2/3, 1 and 0, so no two of its four notes are the same.
pub fn ramp() -> Drawing { drawing_of([(75, 30), (150, 60), (225, -30)]) }

pub data AnyMoment { sample: AnyDrawing, depth: u8, semitones: Semitones, walked: u16 }

// One place on the coast, at each fiftieth of an octave, as a zoom takes a level right through the
// handover that begins at this octave. That level is deep enough to have slower ones in every role.
pub fn AnyMoment.handover(self, begins: F64) -> List<Score> {
  var traveler = Traveler(@sample.drawing())
  var pace = Pace { in_drawing: traveler.drawing.segment_count(), zoom: 0.0, semitones: @semitones }
  pace.zoom = pace.octave(Int(@depth) + 15) - (begins + 1.01)
  traveler.walk(pace, F64(@walked) / 997.0)
  List.filled_by(52, i => Score {
    traveler,
    pace: Pace { ..pace, zoom: pace.zoom + F64(i) / 50.0 },
  })
}

pub fn largest_step(values: [F64]) -> F64 {
  List.filled_by(values.size - 1, i => (values[i + 1] - values[i]).abs()).max()
    else panic("a step takes two values")
}

// Any move that someone could make, and how many ticks after the one before.
pub data AnyMove { wait: u8, kind: AnyKind }

pub type AnyKind =
  | walk(Semitones)
  | rest
  | dive
  | level_off
  | aim(Aim)
  | aim_near(u16)
  | fly_to(Aim)
  | follow(u8)
  | redraw(AnyDrawing)
  | tune(Bool)

pub fn AnyMove.move(self) -> Move {
  match @kind {
    :walk(semitones) => :walk(semitones)
    :rest => :rest
    :dive => :dive
    :level_off => :level_off
    :aim(aim) => :aim(aim)
    :aim_near(aim) => :aim(Int(aim))
    :fly_to(aim) => :fly_to(aim)
    :follow(level) => :follow(Int(level) % 12 + 1)
    :redraw(sample) => :redraw(sample.drawing())
    :tune(is_on) => :tune(is_on)
  }
}

// The take of a walk that starts on this course, makes each move at its tick and ends at `ticks`.
pub fn take_of(start: Course, moves: [(Int, Move)], ticks: Int) -> Take {
  timed = moves.map(((tick, move)) => Timed { tick, move })
  Take.of(Course { ..start, is_walking: true }, timed, ticks) else panic("that isn't a take")
}

// How many seconds one traveler is ahead of another on the same coast, or none if they're so far
// apart that it would take minutes.
pub fn lead_over(traveler: Traveler, other: Traveler, pace: Pace) -> F64? {
  level = pace.level_at(0.0)
  var copies = F64((traveler.side - other.side + 1).floor_mod(side_count) - 1)
  for coarser in 1..level {
    copies = copies * F64(pace.in_drawing) + F64(traveler.segment(coarser) - other.segment(coarser))
    if copies.abs() > 1000.0 { return none }
  }

  (copies + traveler.phase(level) - other.phase(level)) / pace.octave(level).exp2()
}
