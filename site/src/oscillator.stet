// Turns one level's wave into samples. This is the only code that makes any.
import math { tau }
import ./point { Point }
import ./timbre { Partial, SampleRate, Wave, harmonic_count }

// An amplitude that changed at once would click.
const easing_seconds = 0.006

// So would a level's rate, if it changed by more than this many octaves. The note always glides.
const widest_glide = 0.05

pub type Oscillator {
  pub readonly wave: Wave,
  pub readonly sample_rate: SampleRate,
  phase: F64 = 0.0,
  amplitudes: List<Point> = List.filled(harmonic_count, Point {}),
  // These have got too fast, and take a step to fade at their old pitch.
  dropped: List<Partial> = [],
}
  claim every partial in @wave.partials { partial.hertz < @sample_rate / 2.0 }
  claim every partial in @dropped { partial.hertz < @sample_rate / 2.0 }

pub fn Oscillator.new(take wave: Wave, sample_rate: SampleRate) -> Oscillator {
  proved require every partial in wave.partials { partial.hertz < sample_rate / 2.0 }

  Oscillator { wave, sample_rate }
}

pub fn Oscillator.can_glide_to(self, wave: Wave) -> Bool {
  wave.level == @wave.level and (wave.octave - @wave.octave).abs() <= widest_glide
}

pub fn Oscillator.retune(edit self, take wave: Wave) {
  proved require every partial in wave.partials { partial.hertz < @sample_rate / 2.0 }
  proved require @can_glide_to(wave)

  for index in wave.partials.size..@wave.partials.size {
    amplitude = replace(edit @amplitudes[index], Point {}) * @rotation_of(index)
    @dropped.push(Partial { hertz: @wave.partials[index].hertz, amplitude })
  }

  @wave = wave
}

// The amplitudes ease toward those of the wave, so this is when those are all zero.
pub spec fn Oscillator.is_fading(self) -> Bool {
  every partial in @wave.partials { partial.amplitude == Point {} }
}

pub fn Oscillator.fade_out(edit self) {
  claim @is_fading() and @sample_rate == old @sample_rate

  for edit partial in @wave.partials { partial.amplitude = Point {} }
}

pub fn Oscillator.is_silent(self) -> Bool { @amplitudes.all(it => it.length() < 1e-6) }

pub fn Oscillator.add_to(edit self, edit samples: [F64]) {
  seconds = F64(samples.size) / @sample_rate
  easing = 1.0 - (-seconds / easing_seconds).exp()
  for index, partial in @wave.partials {
    from = @amplitudes[index]
    to = from + (partial.amplitude - from) * easing
    start = @rotation_of(index)
    add_sine(edit samples, partial.hertz, @sample_rate, from * start, to * start)
    @amplitudes[index] = to
  }

  for partial in @dropped {
    add_sine(edit samples, partial.hertz, @sample_rate, partial.amplitude, Point {})
  }

  @dropped.clear()
  @phase = (@phase + @wave.hertz * seconds).floor_mod(1.0)
}

// How far round its cycle a harmonic has got.
fn Oscillator.rotation_of(self, index: Int) -> Point {
  Point.at_angle(tau * @phase * F64(index + 1))
}

// A point that turns by a fixed angle at each sample is much quicker than a call of sin.
fn add_sine(edit samples: [F64], hertz: F64, sample_rate: F64, from: Point, to: Point) {
  proved require hertz < sample_rate / 2.0

  turn = Point.at_angle(tau * hertz / sample_rate)
  change = (to - from) / F64(samples.size)
  var x = 1.0, y = 0.0
  for index in 0..samples.size {
    samples[index] += (from.x + change.x * F64(index)) * x - (from.y + change.y * F64(index)) * y
    turned_x = x * turn.x - y * turn.y
    y = x * turn.y + y * turn.x
    x = turned_x
  }
}
