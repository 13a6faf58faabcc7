// These tests listen to walks with the In tune switch on and off.
import crc
import ./course { Aim, Course, Move }
import ./drawing { Drawing }
import ./helpers { AnyDrawing, AnyMove, take_of }
import ./listening { decibels, faded_at_ends, hertz_near, power, samples_of, strength }
import ./mixdown { file_of }
import ./presets { Preset }
import ./roles { Pace, Semitones, Zoom }
import ./score { Score }
import ./timbre { harmonics }

const sample_rate = 8000.0

fn in_tune(drawing: Drawing, zoom: Zoom) -> Course {
  Course { ..Course(drawing, zoom), is_in_tune: true }
}

// What's heard of a walk that makes these moves. A tick has 80 samples.
fn walk(start: Course, moves: [(Int, Move)], ticks: Int) -> List<F64> {
  samples_of(take_of(start, moves, ticks), sample_rate, 80 * ticks)
}

fn cents_between(hertz: F64, other: F64) -> F64 { 1200.0 * (hertz / other).log2().abs() }

// Whether the sound has this pitch, to within a cent, from one tick to another.
fn has_pitch(samples: [F64], from: Int, to: Int, hertz: F64) -> Bool {
  cents_between(hertz_near(samples[80 * from..80 * to], hertz, sample_rate), hertz) <= 1.0
}

// This checksum is of the file that the page made before it had the switch.
test "with the switch off, the sound is as it always was" {
  moves: List<(Int, Move)> = [
    (100, :walk(7)),
    (150, :aim(9000)),
    (250, :follow(4)),
    (300, :redraw(Preset.fjords.drawing())),
    (350, :dive),
  ]

  file = file_of(take_of(Course(Preset.headland.drawing(), 10.5), moves, 400), 8000)
  expect file.map(bytes => crc.crc32(0, bytes)) == 1_439_680_114
}

test "Buzz on A, G and K is a C, a G and the C above" {
  samples = walk(in_tune(Preset.headland.drawing(), 0.0), [(50, :walk(7)), (100, :walk(12))], 150)
  for index, hertz in [130.81, 196.0, 261.63] {
    expect has_pitch(samples, 50 * index + 10, 50 * index + 50, hertz)
  }
}

test "zooming in from Buzz tunes level 1, and then level 2 with level 1 bent alike" {
  samples = walk(in_tune(Preset.headland.drawing(), 0.0), [(0, :aim(500)), (200, :aim(1000))], 400)
  expect has_pitch(samples, 150, 200, 92.5)
  expect has_pitch(samples, 350, 400, 311.13) and has_pitch(samples, 350, 400, 62.23)
}

test "the melody steps from the keynote, with the notes that it has with the switch off" {
  var course = Course { ..in_tune(Preset.headland.drawing(), 10.5), is_walking: true }
  samples = walk(course, [], 1200)
  var plain = Course { ..course, is_in_tune: false }, names = Set<Int>()
  for tick in 0..1200 by 20 {
    note = plain.score_after(0.0).note()
    plain.advance(20)
    if tick < 20 or plain.score_after(0.0).note() != note { continue }
    expect has_pitch(samples, tick + 8, tick + 20, 277.18 * (F64(note) / 12.0).exp2())
    names.add(note.floor_mod(12))
  }

  expect names == Set.of([0, 2, 4, 7, 9])
}

test "a followed level is tuned, and a walk after a rest starts on its note" {
  moves: List<(Int, Move)> = [(10, :rest), (100, :follow(6)), (150, :walk(0))]
  samples = walk(in_tune(Preset.fjords.drawing(), 10.5), moves, 200)
  expect has_pitch(samples, 151, 154, 1479.98) and has_pitch(samples, 160, 200, 1479.98)
}

test "the switch bends a walk that's under way, and lets it go again" {
  start = Course { ..Course(Preset.fjords.drawing(), 10.5), first_level: 6 }
  samples = walk(start, [(30, :tune(true)), (60, :tune(false))], 90)
  for index, hertz in [1485.54, 1479.98, 1485.54] {
    expect has_pitch(samples, 30 * index + 5, 30 * index + 30, hertz)
  }
}

test "after any zoom on any coast, the tuned level is heard on an equal-tempered note" (
  sample: AnyDrawing,
  from: Zoom,
  aim: Aim,
  semitones: Semitones,
) {
  drawing = sample.drawing()
  if drawing.bends.all(bend => bend.y == 0) { return }
  pace = Pace { in_drawing: drawing.segment_count(), zoom: F64(aim) / 1000.0, semitones }
  level = pace.level_at(6.3219)
  moves: List<(Int, Move)> = [(0, :walk(semitones)), (0, :aim(aim)), (330, :follow(level))]
  heard = walk(in_tune(drawing, from), moves, 380)[80 * 350..]

  // Some drawings have no first harmonic, so this listens for their strongest.
  series = harmonics(drawing)
  strongest = List.filled_by(4, i => i + 1).max_by(it => series[it - 1].length()) else panic("none")
  hertz =
    hertz_near(heard, F64(strongest) * pace.octave(level).exp2(), sample_rate) / F64(strongest)
  cents = 1200.0 * (hertz / 440.0).log2()
  expect (cents - 100.0 * (cents / 100.0).round()).abs() <= 1.0
}

test "the switch changes nothing but the bend" (sample: AnyDrawing, moves: List<AnyMove>) {
  var plain = Course(sample.drawing(), 10.5), tuned = in_tune(sample.drawing(), 10.5)
  for any_move in moves {
    if any_move.kind is not :tune(_) { plain.make(any_move.move()) }
    plain.advance(any_move.wait)
    tuned.make(any_move.move())
    tuned.advance(any_move.wait)
    expect Score { ..tuned.score_after(0.5), bend: 0.0 } == plain.score_after(0.5)
  }
}

test "a zoom leaves the gaps between a buzz's harmonics empty, with the switch on" (
  sample: AnyDrawing,
) {
  samples = walk(in_tune(sample.drawing(), 0.0), [(0, :dive)], 150)
  for tick in [75, 100, 125] {
    heard = faded_at_ends(samples[80 * tick..80 * (tick + 25)])
    var course = Course(sample.drawing(), 0.0)
    course.make(:dive)
    course.advance(tick + 10)
    for harmonic in 0..8 {
      gap = strength(heard, course.pace().octave(1).exp2() * (F64(harmonic) + 0.5), sample_rate)
      expect gap * gap / 2.0 <= power(heard) * decibels(-60.0)
    }
  }
}

test "a zoom comes to rest on its note without passing it" (from: u16, aim: u16) {
  var course = in_tune(Preset.headland.drawing(), F64(from) / 1000.0), pitches = List<F64>()
  course.make(:aim(aim))
  for _ in 0..300 {
    score = course.score_after(0.0)
    pitches.push(score.bend - 12.0 * score.pace.zoom)
    course.advance(1)
  }

  expect pitches == pitches.sorted() or pitches == pitches.sorted().reversed()
}
