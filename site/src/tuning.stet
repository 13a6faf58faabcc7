// The equal-tempered note that the sound is tuned to, and how far it has to be bent to get there.
import ./roles { Level, Pace }

// This is 80 Hz, less a little for rounding, since a level of Headland can go at exactly that rate.
const slowest_octave = 80.0.log2() - 2e-9

const octave_of_a = 440.0.log2()

const note_names = ["A", "A♯", "B", "C", "C♯", "D", "D♯", "E", "F", "F♯", "G", "G♯"]

// The keynote is in semitones above the A at 440 Hz, and the bend is how many semitones take the
// level's rate to it.
pub data Tuning { level: Level, keynote: Int, bend: F64 }

// The levels that are coarser than `first_level` aren't heard.
pub fn Tuning.new(pace: Pace, first_level: Level) -> Tuning {
  level = max(pace.level_at(slowest_octave), first_level)
  semitones = 12.0 * (pace.octave(level) - octave_of_a)
  keynote = nearest_note(semitones)
  Tuning { level, keynote, bend: F64(keynote) - semitones }
}

// A tie goes up, even below the A.
fn nearest_note(semitones: F64) -> Int { (semitones + 0.5).floor().to_int_clamped() }

pub fn Tuning.name(self) -> Str { note_names[@keynote.floor_mod(12)] }
