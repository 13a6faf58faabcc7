// The equal-tempered note that the sound is tuned to, and how far it has to be bent to get there.
import ./roles { Level, Pace }

// This is 80 Hz, less a little for rounding, since a level of Headland can go at exactly that rate.
const slowest_octave = 80.0.log2() - 2e-9

const octave_of_a = 440.0.log2()

const note_names = ["A", "A♯", "B", "C", "C♯", "D", "D♯", "E", "F", "F♯", "G", "G♯"]

// The keynote is in semitones above the A at 440 Hz, and the bend is how many semitones take the
// level's rate to it.
pub data Tuning { level: Level, keynote: Int, bend: F64 }

// The levels that are coarser than `first_level` aren't heard.
pub fn Tuning.new(pace: Pace, first_level: Level) -> Tuning {
  // Octave 6.32192809 is just under 80 Hz, which is 6.3219280949.
  claim result.level >= first_level
  claim if first_level <= 1000 {
    result.level <= 1000 and pace.octave(result.level) > 6.32192809
  }

  claim every larger in first_level..result.level { pace.octave(larger) < 6.3219280948 }

  // The bend reaches the keynote, and that's the nearest note.
  claim if first_level <= 1000 {
    is_on_note(pace.octave(result.level), result.bend, result.keynote)
      and result.bend.abs() <= 0.5 + 1e-9
  }

  proof roles.level_at_divides_the_levels(pace, slowest_octave)
  level = max(pace.level_at(slowest_octave), first_level)
  (keynote, bend) = nearest_to(pace.octave(level))
  Tuning { level, keynote, bend }
}

// The note that's nearest to a rate, and the bend that reaches it.
fn nearest_to(octave: F64) -> (Int, F64) {
  claim if -4000.0 <= octave <= 4000.0 {
    is_on_note(octave, result.1, result.0) and result.1.abs() <= 0.5 + 1e-9
  }

  semitones = 12.0 * (octave - octave_of_a)
  note = nearest_note(semitones)
  (note, F64(note) - semitones)
}

// Whether a rate, once it's bent, is within a thousandth of a cent of the note that's this many
// semitones above 440 Hz, which is octave 8.7813597135.
pub spec fn is_on_note(octave: F64, bend: F64, note: Int) -> Bool {
  (12.0 * (octave - 8.7813597135) + bend - F64(note)).abs() <= 1e-5
}

// A tie goes up, even below the A.
fn nearest_note(semitones: F64) -> Int { (semitones + 0.5).floor().to_int_clamped() }

pub fn Tuning.name(self) -> Str { note_names[@keynote.floor_mod(12)] }
