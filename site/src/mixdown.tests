import math { tau }
import ./course { Course, Move }
import ./helpers { AnyDrawing, AnyMove, drawing_of, ramp, take_of }
import ./listening { channels_of, decibels, loudest_click, peak, pitch, power, samples_of }
import ./point { Point }
import ./presets { Preset }
import ./reverb { at_speakers }

pub fn file_of(kept: Take, sample_rate: u32) -> List<u8>? {
  var mixdown = Mixdown(kept, sample_rate: sample_rate)
  while mixdown.advance() < 100 {}
  mixdown.file()
}

fn sound_of(kept: Take, sample_rate: u32) -> (List<F64>, List<F64>) {
  channels_of(file_of(kept, sample_rate) else panic("the take is silent"))
}

test "a file is the take with the speakers' echo, all turned up alike" {
  kept = take_of(Course(ramp(), 8.0), [(100, :rest), (150, :walk(5))], 300)
  model = at_speakers(samples_of(kept, 4000.0, 20_000), 4000.0)
  gain = 0.89124 / peak(model.0 + model.1)

  (left, right) = sound_of(kept, 4000)
  expect left.size == 20_000
  for i in 0..20_000 {
    expect left[i].is_near(gain * model.0[i], 3e-5) and right[i].is_near(gain * model.1[i], 3e-5)
  }
}

// What's left once a tone's harmonics are taken out. The window keeps each from leaking into the
// others, since no whole number of periods fits.
fn without_harmonics(samples: [F64], hertz: F64) -> List<F64> {
  window = List.filled_by(samples.size, i => (tau / 2.0 * F64(i) / F64(samples.size)).sin().powi(4))
  var rest = samples.list()
  for harmonic in 1..=(24_000.0 / hertz).to_int_clamped() {
    turns = List.filled_by(rest.size, i => Point.at_angle(tau * hertz * F64(harmonic * i) / 48e3))
    var sum = Point {}
    for i, turn in turns { sum = sum + turn * (samples[i] * window[i]) }
    amplitude = sum * (2.0 / window.sum())
    for i, turn in turns { rest[i] -= amplitude.x * turn.x + amplitude.y * turn.y }
  }

  rest
}

test "a buzz on A and then G is saved at 128 and 191.8 Hz, with all else 70 dB down" {
  set_time_limit(120s)
  start = Course(Preset.headland.drawing(), 0.0)
  (left, right) = sound_of(take_of(start, [(200, :rest), (200, :walk(7))], 400), 48_000)
  expect left.size == 6 * 48_000 and peak(left + right).is_near(0.891, 0.0005)
  for ear in [left, right] {
    for (end, semitones) in [(96_000, 0), (192_000, 7)] {
      last = ear[end - 12_000..end]
      expect pitch(last, 48_000.0) == semitones
      others = without_harmonics(last, 128.0 * (F64(semitones) / 12.0).exp2())
      expect power(others) <= power(last) * decibels(-70.0)
    }

    // Rounding to 16 bits leaves a little at every frequency.
    expect loudest_click(ear[..100_000].list()) < 1e-4 and peak(ear[ear.size - 480..]) == 0.0
  }
}

test "a straight coast gives no file" {
  expect file_of(take_of(Course(drawing_of([(100, 0), (200, 0)]), 10.5), [], 200), 4000) is none
}

test "any take's file has its peak at 0.891, and ends in silence" (
  sample: AnyDrawing,
  eighths: u8,
  moves: (AnyMove, AnyMove),
) {
  timed: List<(Int, Move)> = [(5, moves.0.move()), (10, moves.1.move())]
  kept = take_of(Course(sample.drawing(), F64(eighths) / 8.0), timed, 20)
  file = file_of(kept, 3000)
  if sample.drawing().bends.any(bend => bend.y != 0) { expect file is not none }
  (left, right) = channels_of(file else return)
  expect left.size == 6600 and peak(left + right) == 29_204.0 / 32_768.0
  expect peak(left[6570..]) < 1e-4 and peak(right[6570..]) < 1e-4
}
