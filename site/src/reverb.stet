// The echo of a clap in an imaginary cove: noise that dies away, and loses its treble as it does.
import random

const seconds = 1.6

pub fn impulse(sample_rate: F64, seed: u64) -> List<F32> {
  var chance = random.new(seed)
  var samples = List<F32>(), muffled = 0.0
  size = (seconds * sample_rate).to_int_clamped()
  for index in 0..size {
    age = F64(index) / F64(size)
    muffled += (chance.float() * 2.0 - 1.0 - muffled) * (0.5 - 0.45 * age)
    samples.push(F32(muffled * (-6.0 * age).exp()))
  }

  samples
}

test "the echo has died away by its end" {
  samples = impulse(1000.0, 1)
  expect samples[..100].any(it => it.abs() > 0.2) and samples[1500..].all(it => it.abs() < 0.005)
}
