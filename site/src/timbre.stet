// The waveform. Each tone level traces the drawing's heights once a cycle. Sampling that line
// directly would fold its sharp corners down into false tones, so it's rebuilt from sine waves, and
// those that are too fast are never made.
import math { pi, tau }
import ./drawing { Drawing }
import ./point { Point }
import ./roles { Level, fade_begins, shares_at, tone_begins }
import ./score { Score, heights }

pub const harmonic_count = 24

const highest_hertz = 16_000.0
const bass_hertz = 128.0
const loudest_octave = 7.0

// These are the rates that Web Audio allows.
pub type SampleRate = F64 where 3000.0 <= it <= 768_000.0

// One sine wave. Its amplitude is a complex number, so that gives its phase too.
pub data Partial { hertz: F64, amplitude: Point }

// One level's part of the tone. `octave` is the level's rate, and `hertz` is that raised by the
// note. Its partials are its harmonics, from the first.
pub data Wave { level: Level, octave: F64, hertz: F64, partials: List<Partial> }

// The Fourier series of the drawing's heights, when those are joined by straight lines.
pub fn harmonics(drawing: Drawing) -> List<Point> {
  profile = heights(drawing)
  count = drawing.segment_count()
  List.filled_by(harmonic_count, index => {
    cycles = F64(index + 1) / F64(count)
    var sum = Point {}
    for corner in 0..count {
      sum = sum + Point.at_angle(-tau * cycles * F64(corner)) * profile[corner]
    }

    sum * (2.0 / F64(count) * ((pi * cycles).sin() / (pi * cycles)).powi(2))
  })
}

// The waves that play a note. `series` is the drawing's harmonics.
pub fn waves(score: Score, series: [Point], note: F64, sample_rate: SampleRate) -> List<Wave> {
  proved require series.size == 24

  // Nothing is too high to hear, or reaches half the sample rate, which is where false tones begin.
  claim every wave in result {
    every partial in wave.partials {
      partial.hertz < 16_000.0 and partial.hertz < sample_rate / 2.0
    }
  }

  // A wave has nothing but its harmonics, and one is only dropped for being too fast.
  claim every wave in result {
    every index, partial in wave.partials { partial.hertz == wave.hertz * F64(index + 1) }
  }

  claim every wave in result {
    next = wave.hertz * F64(wave.partials.size + 1)
    if next < 16_000.0 and next < 0.45 * sample_rate { wave.partials.size == 24 }
  }

  claim every wave in result { wave.octave == score.pace.octave(wave.level) }

  // There's a wave for every level that plays the tone, and for no other.
  claim every wave in result { score.may_play(:tone, wave.level) }
  claim every level in 1..=1000 {
    if score.must_play(:tone, level) {
      any wave in result { wave.level == level }
    }
  }

  levels = score.levels_in(tone_begins, fade_begins)

  // The levels share one volume, but a lone whistle isn't turned up to fill it.
  total = max(levels.sum(level => weight(score, level)), 0.5)
  levels.map(level => {
    octave = score.pace.octave(level)
    hertz = (octave + note / 12.0).exp2()
    partials = audible_partials(series, hertz, weight(score, level) / total, sample_rate)
    Wave { level, octave, hertz, partials }
  })
}

// Finer levels are smaller, so they're quieter. Very low ones are held back too, or they'd growl
// under the tune, except for the first level, whose buzz has to carry all the way down to a beat.
fn weight(score: Score, level: Level) -> F64 {
  octave = score.pace.octave(level)
  low_slope = if level == score.first_level { 0.0 } else { 2.0 }
  slope = if octave > loudest_octave { -0.75 } else { low_slope }
  shares_at(octave).tone * (slope * (octave - loudest_octave)).exp2()
}

fn audible_partials(
  series: [Point],
  first_hertz: F64,
  gain: F64,
  sample_rate: SampleRate,
) -> List<Partial> {
  claim every partial in result {
    partial.hertz < 16_000.0 and partial.hertz < sample_rate / 2.0
  }

  claim every index, partial in result { partial.hertz == first_hertz * F64(index + 1) }

  // A harmonic is only dropped for being too fast.
  spec next = first_hertz * F64(result.size + 1)
  claim if next < 16_000.0 and next < 0.45 * sample_rate { result.size == series.size }

  // The gap below half the sample rate leaves room for the sidebands that the rhythm adds.
  ceiling = min(highest_hertz, 0.45 * sample_rate)
  var partials = List<Partial>()
  for index, amplitude in series {
    hertz = first_hertz * F64(index + 1)
    if not (hertz < ceiling) { break }

    // A partial fades over the octave below the ceiling, so it's silent by the time it's dropped.
    fade = min(2.0 - 2.0 * hertz / ceiling, 1.0) * min(hertz / bass_hertz, 1.0)
    partials.push(Partial { hertz, amplitude: amplitude * (gain * fade) })
  }

  partials
}
