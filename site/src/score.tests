import ./helpers { AnyDrawing, AnyMoment, drawing_of, largest_step, ramp }
import ./roles { Semitones, Zoom }

// Level 1 takes 8 seconds at a zoom of 10, and half as long at each zoom before that.
fn score_at(zoom: Zoom, seconds: F64, first_level: Level = 1) -> Score {
  pace = Pace { in_drawing: 4, zoom }
  var traveler = Traveler(ramp())
  traveler.walk(pace, seconds - traveler.phase(1) / pace.octave(1).exp2())
  Score { traveler, pace, first_level }
}

test "one melody level plays the drawing's corners as notes" {
  // They're 0, 2, 4 and -2 steps up the scale.
  expect [0.25, 0.75, 1.25, 1.75].map(seconds => score_at(8.0, seconds).note()) == [0, 4, 9, -5]
}

test "a slower level moves the whole phrase" {
  notes = List.filled_by(16, i => score_at(10.0, 0.25 + F64(i) / 2.0).note())
  expect notes == [0, 4, 9, -5, 2, 7, 12, -3, 4, 9, 14, 0, -3, 2, 7, -8]
}

test "a level that's left out moves nothing" {
  notes = List.filled_by(8, i => score_at(10.0, 0.25 + F64(i) / 2.0, first_level: 2).note())
  expect notes == [0, 4, 9, -5, 0, 4, 9, -5]
}

test "the tune opens out by steps as a level slows from rhythm to melody" {
  highest =
    [6.5, 6.75, 7.0, 7.25, 7.5].map(zoom => score_at(zoom, 0.6 * (zoom - 7.0).exp2()).note())
  expect highest == [0, 2, 4, 7, 9]
}

test "a rhythm level strikes at each corner, and hardest at the highest" {
  strikes = List.filled_by(4, i => score_at(6.0, (F64(i) + 0.07) / 8.0).loudness())
  expect strikes[3] < strikes[0] < strikes[1] < strikes[2]
  expect strikes[2] > 0.8 and score_at(6.0, 2.99 / 8.0).loudness() < 0.1
}

test "while every level is a tone, the note and the loudness are steady" (milliseconds: u8) {
  score = score_at(2.0, F64(milliseconds) / 1000.0)
  expect score.note() == 0 and score.loudness() == 0.5
}

test "a straight line has no heights" {
  expect heights(drawing_of([(100, 0), (200, 0)])) == [0.0, 0.0, 0.0, 0.0]
}

test "the note and the loudness stay in range" (
  sample: AnyDrawing,
  zoom: Zoom,
  semitones: Semitones,
  walked: u16,
) {
  var traveler = Traveler(sample.drawing())
  pace = Pace { in_drawing: traveler.drawing.segment_count(), zoom, semitones }
  traveler.walk(pace, F64(walked) / 997.0)
  score = Score { traveler, pace }
  expect -12 <= score.note() <= 24 and 0.0 <= score.loudness() <= 1.0
}

test "a level's pulse fades in as it's handed over from the tone" {
  // These are all at the lowest corner, where a full pulse takes away 85% of the loudness.
  dips =
    [2.0, 2.5, 3.0].map(zoom => score_at(zoom, 0.75 * (zoom - 7.0).exp2()).loudness().round_to(4))
  expect dips == [0.5, 0.2875, 0.075]
}

// Level 1's pulse at one of the ramp's corners, and halfway to the next.
fn pulses_from(corner: Int, zoom: Zoom) -> List<F64> {
  [1e-6, 0.5].map(along => {
    score_at(zoom, (F64(corner) + along) / 4.0 * (zoom - 7.0).exp2()).pulse(1).round_to(3)
  })
}

test "strikes merge into a swell between 16 and 32 a second" {
  // A strike starts from nothing, and on this long segment it's down to 0.5^(1 / 1.562) by halfway.
  expect pulses_from(2, each(6.0, 5.0)) == [0.0, 0.642]
  expect pulses_from(2, 4.5) == [0.5, 0.571]
  expect pulses_from(2, 4.0) == [1.0, 0.5]
}

test "a swell has no gaps between its corners, and traces the drawing's heights" {
  // Here level 1 is the whole rhythm, with 64 corners a second.
  heard = List.filled_by(12, i => score_at(3.0, (F64(i) + 1e-6) / 12.0 / 16.0).loudness())
  ninths = heard.map(loudness => (9.0 * (loudness - 0.075) / 0.85).round_to(3))
  expect ninths == [3.0, 4.0, 5.0, 6.0, 7.0, 8.0, 9.0, 6.0, 3.0, 0.0, 1.0, 2.0]
}

// How many steps of the scale one level adds to the note, which is what leaving it out takes away.
fn steps_from(level: Level, score: Score) -> Int {
  degrees = [level, level + 1].map(first_level => {
    note = Score { ..score, first_level }.note()
    5 * note.floor_div(12) + ([0, 2, 4, 7, 9].find(note.floor_mod(12)) else panic("off the scale"))
  })

  degrees[0] - degrees[1]
}

// Two levels can take their steps at the same zoom, as the snowflake's do.
test "no level's part of the note skips a step as the zoom hands levels over" (moment: AnyMoment) {
  scores = moment.handover(each(melody_begins, rhythm_begins))
  for level in scores[0].pace.levels_between(-7.0, 2.0) {
    expect largest_step(scores.map(score => F64(steps_from(level, score)))) <= 1.0
  }
}

test "a level that has barely joined the melody leaves the slower one's tune as it was" {
  // Level 2 begins to join at a zoom of 8.5.
  zoom = each(8.49, 8.51)
  notes = List.filled_by(4, i => score_at(zoom, (F64(i) + 0.5) / 4.0 * (zoom - 7.0).exp2()).note())
  expect notes == [0, 4, 9, -5]
}

test "the loudness never jumps as the zoom hands levels over" (moment: AnyMoment) {
  scores = moment.handover(each(rhythm_begins, tone_begins))
  expect largest_step(scores.map(score => score.loudness())) <= 0.04
}
