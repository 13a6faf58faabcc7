import ./helpers { AnyDrawing, AnyMoment, largest_step, ramp }
import ./roles { Pace }
import ./traveler { Traveler }

fn waves_at_top(note: F64, sample_rate: SampleRate) -> List<Wave> {
  score = Score { traveler: Traveler(ramp()), pace: Pace { in_drawing: 4, zoom: 0.0 } }
  waves(score, harmonics(ramp()), note, sample_rate)
}

test "the harmonics add up to the shape that was drawn" (sample: AnyDrawing) {
  profile = heights(sample.drawing())
  count = profile.size - 1
  for segment in 0..count {
    angle = tau * (F64(segment) + 0.5) / F64(count)
    var height = profile[..count].sum() / F64(count)
    for index, amplitude in harmonics(sample.drawing()) {
      height += (amplitude * Point.at_angle(angle * F64(index + 1))).x
    }

    expect height.is_near((profile[segment] + profile[segment + 1]) / 2.0, 0.01)
  }
}

test "the levels and the harmonics that are too fast to hear are dropped" {
  found = waves_at_top(0.0, 48_000.0).map(wave => (wave.hertz, wave.partials.size))
  expect found == [(128.0, 24), (512.0, 24), (2048.0, 7), (8192.0, 1)]
}

test "a higher note or a lower sample rate drops more" {
  expect waves_at_top(12.0, 48_000.0).map(wave => wave.partials.size) == [24, 15, 3, 0]
  expect waves_at_top(0.0, 8000.0).map(wave => wave.partials.size) == [24, 7, 1, 0]
}

test "a partial has faded to nothing by the time it's dropped" {
  levels = [8000.0, 12_000.0, 15_992.0].map(hertz => {
    audible_partials([Point { x: 1.0 }], hertz, 1.0, 48_000.0)[0].amplitude.x.round_to(6)
  })

  expect levels == [1.0, 0.5, 0.001]
}

test "a level's tone fades out as it's handed over to the rhythm" {
  strengths = [2.0, 2.5, 2.99].map(zoom => {
    weight(Score { traveler: Traveler(ramp()), pace: Pace { in_drawing: 4, zoom } }, 1).round_to(6)
  })

  expect strengths == [1.0, 0.5, 0.01]
}

// How strong a level's first harmonic is, if the drawing's has a strength of 1.
fn gain_of(level: Level, score: Score) -> F64 {
  waves(score, [Point { x: 1.0 }], 0.0, 48_000.0)
    .filter(wave => wave.level == level)
    .sum(wave => wave.partials.sum(partial => partial.amplitude.x))
}

test "no level's tone jumps as the zoom hands levels over" (moment: AnyMoment) {
  scores = moment.handover(each(tone_begins, fade_begins))
  for level in scores[0].pace.levels_between(3.0, 16.0) {
    expect largest_step(scores.map(score => gain_of(level, score))) <= 0.04
  }
}
