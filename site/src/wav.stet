// Stereo sound as a 16-bit WAV file.

// This is 1 dB under full scale, which is 32,768.
const loudest = 29_204

// A sound that's fainter than this all through is only rounding.
const faintest = 1e-6

// The samples alternate between left and right. It's none if they're silent.
pub fn file_of(samples: [F32], sample_rate: u32) -> List<u8>? {
  levels = try normalized(samples)
  var file = List<u8>()
  file.extend("RIFF")
  file.put_le32(u32(36 + 2 * levels.size))
  file.extend("WAVEfmt ")
  file.put_le32(16)  // This many bytes describe the format.
  file.put_le16(1)   // The samples are plain whole numbers.
  file.put_le16(2)   // There are two channels.
  file.put_le32(sample_rate)
  file.put_le32(4 * sample_rate)  // These two are the bytes in a second, and in a pair of samples.
  file.put_le16(4)
  file.put_le16(16)  // A sample has this many bits.
  file.extend("data")
  file.put_le32(u32(2 * levels.size))
  for level in levels { file.put_le16(u16.wrap(level)) }
  file
}

// One gain for all of the samples takes the largest to `loudest`.
fn normalized(samples: [F32]) -> List<i16>? {
  // Nothing is louder than 1 dB under full scale, so nothing clips.
  claim if result is some(levels) {
    levels.size == samples.size and every level in levels { -29_204 <= level <= 29_204 }
  }

  var peak = 0.0
  for at, sample in samples {
    invariant 0.0 <= peak <= 1e39 and every earlier in 0..at { F64(samples[earlier]).abs() <= peak }

    if not sample.is_finite() { panic("the synthesizer's samples are numbers") }
    peak = max(peak, F64(sample).abs())
  }

  if peak < faintest { return none }
  samples.map(sample => level_of(F64(sample), peak))
}

fn level_of(sample: F64, peak: F64) -> i16 {
  proved require -peak <= sample <= peak and 1e-6 <= peak <= 1e39
  claim -29_204 <= result <= 29_204

  i16((sample / peak * F64(loudest)).round().to_int_clamped())
}
