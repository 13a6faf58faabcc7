// Turns a take into a sound file, a stretch at a time.
import ./convolver { Convolver }
import ./course { ticks_a_second }
import ./performer { Performer, block_size }
import ./reverb
import ./takes { Take }
import ./timbre { SampleRate }
import ./wav

// The echo dies away in this long.
const tail_ticks = 2 * ticks_a_second

pub type Mixdown {
  sample_rate: u32,
  performer: Performer,
  convolver: Convolver,
  // These alternate between left and right, and `done` counts the pairs that are finished.
  samples: List<F32>,
  done: Int = 0,
}

pub fn Mixdown.new(kept: Take, sample_rate: u32 = 48_000) -> Mixdown {
  rate: SampleRate = F64(sample_rate)
  (left, right) = reverb.scaled_impulses(rate)
  pairs = (kept.ticks + tail_ticks) * sample_rate / ticks_a_second
  Mixdown {
    sample_rate,
    performer: Performer(rate, kept.playback(0), 100),
    convolver: Convolver(left, right),
    samples: List.filled(2 * pairs, F32(0.0)),
  }
}

// Makes the next second or so, and says what percentage is then finished.
pub fn Mixdown.advance(edit self) -> Int {
  pairs = @samples.size / 2
  size = min(@convolver.longest_stretch / block_size * block_size, pairs - @done)
  var dry = List.filled(size, F32(0.0))
  @performer.fill(edit dry)
  for index, sample in dry { @add(@done + index, F64(sample), F64(sample)) }

  (left, right) = @convolver.echoes(dry.map(sample => F64(sample)))
  for index in 0..min(left.size, pairs - @done) { @add(@done + index, left[index], right[index]) }

  @done += size
  100 * @done / pairs
}

fn Mixdown.add(edit self, pair: Int, left: F64, right: F64) {
  @samples[2 * pair] += F32(left)
  @samples[2 * pair + 1] += F32(right)
}

// This is none if the take is silent.
pub fn Mixdown.file(self) -> List<u8>? { wav.file_of(@samples, @sample_rate) }
