import math { pi }
import ./drawing { Drawing }
import ./helpers { AnyDrawing, drawing_of }
import ./listening { Player, peak, power }
import ./point { Point }
import ./roles { Zoom }
import ./timbre { SampleRate }
import ./tuning { Tuning }

// The fast Fourier transform, of a power of two of points. A direction of 1 undoes one of -1, apart
// from a factor of their count.
fn transform(points: [Point], direction: F64) -> List<Point> {
  if points.size == 1 { return points }

  half = points.size / 2
  var sums = transform(List.filled_by(half, i => points[2 * i]), direction)
  for i, odd in transform(List.filled_by(half, i => points[2 * i + 1]), direction) {
    turned = odd * Point.at_angle(direction * pi * F64(i) / F64(half))
    sums.push(sums[i] - turned)
    sums[i] = sums[i] + turned
  }

  sums
}

// The samples with their echo, as the left and the right speaker get them.
pub fn at_speakers(samples: [F64], sample_rate: F64) -> (List<F64>, List<F64>) {
  (left, right) = impulses(sample_rate)

  // The Web Audio standard gives this formula for how a ConvolverNode scales its impulse.
  scale = 0.00125 * 44_100.0 / sample_rate / power((left + right).map(it => F64(it))).sqrt()

  var size = 1
  while size < 2 * samples.size { size *= 2 }
  var dry = List.filled(size, Point {}), ears = List.filled(size, Point {})
  for i, sample in samples {
    dry[i].x = sample
    if i < left.size {
      ears[i] = Point { x: F64(left[i]), y: F64(right[i]) } * (gain_at(sample_rate) * scale)
    }
  }

  (dry, ears) = (transform(dry, -1.0), transform(ears, -1.0))
  echo = transform(List.filled_by(size, i => dry[i] * ears[i] / F64(size)), 1.0)
  (
    List.filled_by(samples.size, i => samples[i] + echo[i].x),
    List.filled_by(samples.size, i => samples[i] + echo[i].y),
  )
}

test "the echo has died away by its end" {
  samples = impulse(1000.0, 1)
  expect samples[..100].any(it => it.abs() > 0.2) and samples[1500..].all(it => it.abs() < 0.005)
}

test "a clap is followed by each ear's own echo" {
  (left, right) = at_speakers([0.0, 0.0, 1.0] + List.filled(20, 0.0), 8000.0)
  (left_impulse, right_impulse) = impulses(8000.0)
  expect peak(left[..2]) < 1e-12 and left[2].is_near(1.0, 0.02)
  for i in 1..=20 {
    expect left[2 + i].is_near(0.00967 * F64(left_impulse[i]), 1e-4)
    expect right[2 + i].is_near(0.00967 * F64(right_impulse[i]), 1e-4)
  }
}

test "the echo has a hundredth of a clap's energy, whatever the sample rate" {
  sample_rate = each(3000.0, 8000.0, 16_000.0, 44_100.0, 48_000.0, 96_000.0)
  clap = [1.0] + List.filled((1.3 * sample_rate).to_int_clamped(), 0.0)
  (left, _) = at_speakers(clap, sample_rate)
  expect left[1..].sum(it => it * it).is_near(0.01, 0.001)
}

// This is the loudest drawing that a search found.
fn deep_notch() -> Drawing {
  drawing_of([(37, -30), (74, -30), (111, 0), (148, 0), (185, 0), (222, 0), (259, 0)])
}

// At these zooms, the cove rings with its strongest partials.
test "a coast with one deep notch is loud with its echo, but well short of clipping" {
  (sample_rate, zoom) = each((8000.0, 3.265), (8000.0, 5.09), (16_000.0, 4.68), (44_100.0, 4.8))
  var player = Player(sample_rate, deep_notch(), zoom)
  (left, right) = at_speakers(player.play(1.0), sample_rate)
  expect 0.7 < peak(left + right) < 0.8
}

test "no drawing clips with its echo, during a zoom or after it" (
  sample: AnyDrawing,
  from: u8,
  to: u8,
) {
  // The sound is loudest from a zoom of 3 on, where the rhythm has a level.
  var player = Player(8000.0, sample.drawing(), 3.0 + F64(from) / 25.0)
  samples = player.scroll_to(3.0 + F64(to) / 25.0, 0.1) + player.play(0.4)
  (left, right) = at_speakers(samples, 8000.0)
  expect peak(left + right) < 0.95
}

fn peak_in_tune(sample_rate: SampleRate, drawing: Drawing, zoom: Zoom, seconds: F64) -> F64 {
  var player = Player(sample_rate, drawing, zoom)
  player.cue.score.bend = Tuning(player.cue.score.pace, 1).bend
  (left, right) = at_speakers(player.play(seconds), sample_rate)
  peak(left + right)
}

// A bend slides the waves against the beat, so it has loudest zooms of its own.
test "the notch is well short of clipping when it's in tune" {
  (sample_rate, zoom) = each((8000.0, 3.04), (44_100.0, 4.84), (48_000.0, 4.42))
  expect 0.7 < peak_in_tune(sample_rate, deep_notch(), zoom, 1.3) < 0.8
}

test "no drawing clips with its echo when it's in tune" (sample: AnyDrawing, zoom: u8) {
  expect peak_in_tune(8000.0, sample.drawing(), 3.0 + F64(zoom) / 25.0, 0.5) < 0.95
}

// A zoom shifts the levels against each other, so it can line up their peaks.
test "a notch doesn't clip after the zooms that make it loudest" {
  notch = drawing_of([(37, -30), (4, -30), (74, 0), (259, 0), (120, 0), (165, 0), (250, 0)])
  (sample_rate, from, to) =
    each((3000.0, 5.53, 5.14), (8000.0, 4.802, 5.093), (44_100.0, 4.571, 4.799))
  var player = Player(sample_rate, notch, from)
  (left, right) = at_speakers(player.scroll_to(to, 0.3) + player.play(1.5), sample_rate)
  expect peak(left + right) < 0.95
}
