import ./course { Aim }
import ./drawing { SegmentCount }
import ./roles { Semitones }

// The tuned level, the keynote's name and the level's pitch once it's bent.
fn summary(pace: Pace, first_level: Level = 1) -> Text {
  tuning = Tuning(pace, first_level)
  hertz = (pace.octave(tuning.level) + tuning.bend / 12.0).exp2()
  "{tuning.level} {tuning.name()} {hertz.to_fixed(2)}"
}

test "Buzz is tuned to C, and each semitone of pace raises its keynote by one" {
  found = List.filled_by(13, semitones => summary(Pace { in_drawing: 5, zoom: 0.0, semitones }))
  expect found == [
    "1 C 130.81", "1 C♯ 138.59", "1 D 146.83", "1 D♯ 155.56", "1 E 164.81", "1 F 174.61",
    "1 F♯ 185.00", "1 G 196.00", "1 G♯ 207.65", "1 A 220.00", "1 A♯ 233.08", "1 B 246.94",
    "1 C 261.63",
  ]
}

test "a level that's slower than 80 Hz hands the tuning to the next, and a key can hand it back" {
  expect summary(Pace { in_drawing: 5, zoom: 0.5 }) == "1 F♯ 92.50"
  expect summary(Pace { in_drawing: 5, zoom: 1.0 }) == "2 D♯ 311.13"
  expect summary(Pace { in_drawing: 5, zoom: 10.5 }) == "6 C♯ 277.18"
  expect summary(Pace { in_drawing: 5, zoom: 10.5, semitones: 12 }) == "5 A 110.00"
  expect summary(Pace { in_drawing: 3, zoom: 30.5 }) == "20 G 98.00"
}

test "a level that goes at exactly 80 Hz is fast enough" {
  (zoom, semitones) = each((3.0, 0), (3.25, 3), (3.75, 9), (4.0, 12))
  expect summary(Pace { in_drawing: 5, zoom, semitones }) == "2 D♯ 77.78"
  expect summary(Pace { in_drawing: 5, zoom: zoom + 0.001, semitones }) == "3 G 392.00"
}

test "a followed level is the tuned one, unless it's too slow" {
  fjords = Pace { in_drawing: 7, zoom: 10.5 }
  for first_level in 1..=5 {
    expect summary(fjords, first_level: first_level) == "5 G♯ 207.65"
  }

  expect summary(fjords, first_level: 6) == "6 F♯ 1479.98"
}

expect [-1.5, -0.5, 0.49, 0.5].map(nearest_note) == [-1, 0, 0, 1]

// This works in hertz, and tries every level and every note.
fn slow_tuning(pace: Pace, first_level: Level) -> (Int, Int) {
  var level = 1, hertz = 128.0 * 2.0.pow(F64(pace.semitones) / 12.0 - pace.zoom)
  while level < first_level or hertz < 79.9999999 {
    (level, hertz) = (level + 1, hertz * F64(pace.in_drawing))
  }

  notes = List.filled_by(200, i => 150 - i)
  keynote = notes.min_by(note => (440.0 * 2.0.pow(F64(note) / 12.0) / hertz).log2().abs())
  (level, keynote else panic("there are notes"))
}

test "the tuning agrees with a slow model, on any coast and at any depth" (
  in_drawing: SegmentCount,
  aim: Aim,
  semitones: Semitones,
  octave: u8,
) {
  pace = Pace { in_drawing, zoom: F64(aim) / 1000.0, semitones }
  first_level = each(1, pace.level_at(F64(octave % 17) - 6.0))
  tuning = Tuning(pace, first_level)
  expect (tuning.level, tuning.keynote) == slow_tuning(pace, first_level)
}
