// The echo of a clap in an imaginary cove: noise that dies away, and loses its treble as it does.
import random

const seconds = 1.6

// How loud the echo is. The browser's own scaling leaves it louder at a lower sample rate.
pub fn gain_at(sample_rate: F64) -> F64 { 0.3 * (sample_rate / 44_100.0).sqrt() }

// The left and the right ear hear different echoes.
pub fn impulses(sample_rate: F64) -> (List<F32>, List<F32>) {
  (impulse(sample_rate, 1), impulse(sample_rate, 2))
}

// The impulses as loud as the speakers get them, by the Web Audio standard's formula for scaling.
pub fn scaled_impulses(sample_rate: F64) -> (List<F64>, List<F64>) {
  (left, right) = impulses(sample_rate)
  power = (left + right).sum(it => F64(it) * F64(it)) / F64(2 * left.size)
  scale = gain_at(sample_rate) * 0.00125 * 44_100.0 / sample_rate / power.sqrt()
  (left.map(it => F64(it) * scale), right.map(it => F64(it) * scale))
}

fn impulse(sample_rate: F64, seed: u64) -> List<F32> {
  var chance = random.new(seed)
  var samples = List<F32>(), muffled = 0.0
  size = (seconds * sample_rate).to_int_clamped()
  for index in 0..size {
    age = F64(index) / F64(size)
    muffled += (chance.float() * 2.0 - 1.0 - muffled) * (0.5 - 0.45 * age)
    samples.push(F32(muffled * (-6.0 * age).exp()))
  }

  samples
}
