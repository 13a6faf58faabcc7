// The melody and the rhythm at one moment of the walk.
import ./drawing { Drawing }
import ./roles {
  Level, Pace, Role, is_rate_of, melody_begins, rhythm_begins, shares_at, tone_begins,
}
import ./traveler { Traveler }

// No two notes of a pentatonic scale clash, whatever is drawn.
const scale = [0, 2, 4, 7, 9]

// How many steps of the scale the quickest melody level puts between the lowest and highest bends.
const melody_steps = 6.0

// A drawing that's flatter than this isn't stretched to full height, so it fades toward silence.
const least_relief = 0.05

// The levels that are coarser than `first_level` are left out. The bend is in semitones.
pub data Score { traveler: Traveler, pace: Pace, first_level: Level = 1, bend: F64 = 0.0 }

// The height of each corner, from 0 for the lowest to 1 for the highest. Every role plays these.
pub fn heights(drawing: Drawing) -> List<F64> {
  corners = drawing.corners()
  var lowest = 0.0, highest = 0.0
  for corner in corners {
    (lowest, highest) = (min(lowest, corner.y), max(highest, corner.y))
  }

  corners.map(corner => (corner.y - lowest) / max(highest - lowest, least_relief))
}

// A level plays a role if it has a share in it, and isn't left out. Rounding can put one that's
// within a billionth of an octave of the role's edge on either side.
pub spec fn Score.may_play(self, role: Role, level: Level) -> Bool {
  level >= @first_level and is_rate_of(role, @pace.octave(level), 1e-9)
}

pub spec fn Score.must_play(self, role: Role, level: Level) -> Bool {
  level >= @first_level and is_rate_of(role, @pace.octave(level), -1e-9)
}

// The levels that have some share in a role, from its own handover to the end of the next one.
pub fn Score.levels_in(self, role_begins: F64, next_begins: F64) -> List<Level> {
  @pace.levels_between(role_begins, next_begins + 1.0).filter(level => level >= @first_level)
}

// The note, in semitones. The quickest melody level plays the drawing's corners as a phrase, and
// each slower one moves that whole phrase up and down, half as far.
pub fn Score.note(self) -> Int {
  // It reads the traveler's place on every level that plays the melody, and on no other.
  claim before Traveler.segment(_, level) { @may_play(:melody, level) }
  claim every wanted in 1..=1000 {
    if @must_play(:melody, wanted) { Traveler.segment(level: wanted) called }
  }

  profile = heights(@traveler.drawing)
  levels = @levels_in(melody_begins, rhythm_begins)
  prove every level in 1..=1000 {
    if @must_play(:melody, level) { levels.has(level) }
  }

  var degree = 0, steps = melody_steps
  for at, level in reverse levels {
    invariant every done in at..levels.size { Traveler.segment(level: levels[done]) called }

    share = shares_at(@pace.octave(level)).melody

    // Only the lowest third of the drawing goes below the keynote, since small speakers lose bass.
    height = profile[@traveler.segment(level)] - 1.0 / 3.0
    degree += (share * steps * height).round().to_int_clamped()
    steps *= 1.0 - share / 2.0
  }

  12 * degree.floor_div(scale.size) + scale[degree.floor_mod(scale.size)]
}

// How many semitones every wave is raised above its level's rate.
pub fn Score.bent_note(self) -> F64 { F64(@note()) + @bend }

// The loudness, from 0 to 1. The slowest rhythm level has most of the say, so that the quicker ones
// ruffle its beat and don't bury it.
pub fn Score.loudness(self) -> F64 {
  // It takes a pulse from every level that plays the rhythm, and from no other.
  claim before Score.pulse(_, level) { @may_play(:rhythm, level) }
  claim every wanted in 1..=1000 {
    if @must_play(:rhythm, wanted) { Score.pulse(level: wanted) called }
  }

  levels = @levels_in(rhythm_begins, tone_begins)
  prove every level in 1..=1000 {
    if @must_play(:rhythm, level) { levels.has(level) }
  }

  var loudness = 0.0, unclaimed = 1.0
  for at, level in levels {
    invariant every done in 0..at { Score.pulse(level: levels[done]) called }

    weight = 0.85 * unclaimed * shares_at(@pace.octave(level)).rhythm
    loudness += weight * @pulse(level)
    unclaimed -= weight
  }

  loudness + unclaimed / 2.0
}

// Each corner strikes as hard as it's high, and rings for longer if its segment is long.
fn Score.pulse(self, level: Level) -> F64 {
  profile = heights(@traveler.drawing)
  (index, along) = (@traveler.segment(level), @traveler.phase(level + 1))
  length = @traveler.drawing.spans()[index].length() * F64(@pace.in_drawing)
  strike = (0.3 + 0.7 * profile[index]) * min(along / 0.06, 1.0) * (1.0 - along).pow(1.0 / length)

  // Between 16 and 32 strikes a second, they merge into one swell that follows the drawing.
  swell = profile[index] + (profile[index + 1] - profile[index]) * along
  merged = (@pace.octave(level + 1) - tone_begins).clamp(0.0, 1.0)
  strike + (swell - strike) * merged
}
