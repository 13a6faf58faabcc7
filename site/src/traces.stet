// What each role does over a stretch of time, as heights from 0 to 1. They come from the same score
// that the synthesizer plays.
import math { tau }
import ./point { Point }
import ./roles { Role }
import ./score { Score }
import ./timbre { harmonics, waves }

pub const sample_count = 200

// The melody and the rhythm show this many samples of the past, and the rest are still to come.
pub const past_count = 50

const melody_seconds = 8.0
const rhythm_seconds = 1.0
const tone_seconds = 1.0 / 64.0

pub fn trace_of(role: Role, score: Score) -> List<F64> {
  match role {
    :melody => over_time(score, melody_seconds, moment => F64(moment.note() + 12) / 32.0)
    :rhythm => over_time(score, rhythm_seconds, moment => moment.loudness())
    :tone => waveform(score)
    :too_slow | :too_fast => []
  }
}

fn over_time(take score: Score, seconds: F64, height: fn(Score) -> F64) -> List<F64> {
  step = seconds / F64(sample_count)
  score.traveler.walk(score.pace, -step * F64(past_count))
  var heights = List<F64>()
  for _ in 0..=sample_count {
    heights.push(height(score))
    score.traveler.walk(score.pace, step)
  }

  heights
}

// A picture has a sample rate too, so it drops the detail that it couldn't show truly.
fn waveform(score: Score) -> List<F64> {
  sample_rate = F64(sample_count) / tone_seconds
  sounding = waves(score, harmonics(score.traveler.drawing), score.bent_note(), sample_rate)
  partials = sounding.flat_map(wave => wave.partials)
  List.filled_by(sample_count + 1, index => {
    time = F64(index) / sample_rate
    0.5 + 0.8 * partials.sum(it => (it.amplitude * Point.at_angle(tau * it.hertz * time)).x)
  })
}
