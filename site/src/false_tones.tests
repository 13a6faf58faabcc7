// These tests listen for anything in the samples that isn't in the coast.
import ./drawing { Drawing }
import ./helpers { AnyDrawing, drawing_of }
import ./listening {
  Player, decibels, faded_at_ends, power, stray_power, strength, zoom_for_period,
}
import ./presets { Preset }
import ./roles { Semitones }
import ./timbre { SampleRate }

// The power of the false tones and of the whole sound, with level 1 beating at about this rate.
fn powers_of_beat(drawing: Drawing, hertz: F64, sample_rate: SampleRate) -> (F64, F64) {
  // The period is far from a whole number of the synthesizer's steps, at any size that those have.
  // Otherwise its errors would repeat too.
  period = (sample_rate / hertz).to_int_clamped() / 64 * 64 + 21
  var player = Player(sample_rate, drawing, zoom_for_period(period, sample_rate))
  _ = player.play(0.15)
  samples = player.play(3.0 / hertz)
  (stray_power(samples, period), power(samples))
}

// A wireless headset can run at 8 or 16 kHz while its microphone is on.
test "a preset's beat has false tones 75 dB under it at most, whatever the sample rate" {
  sample_rate: SampleRate = each(8000.0, 16_000.0, 44_100.0, 48_000.0)
  preset = Preset.all[each(0..Preset.all.size)]
  (stray, whole) = powers_of_beat(preset.drawing(), each(2.0, 4.0, 6.0, 16.0, 24.0), sample_rate)
  expect whole > 0.001 and stray <= whole * decibels(-75.0)
}

test "any drawing's beat has false tones 55 dB under it at most" (sample: AnyDrawing, slowing: u8) {
  (stray, whole) = powers_of_beat(sample.drawing(), 32.0 - F64(slowing) / 8.5, 11_025.0)
  expect stray <= whole * decibels(-55.0)
}

test "a zigzag, the quickest swell there is, has false tones 70 dB under it at most" {
  zigzag = drawing_of([(37, 40), (75, 0), (112, 40), (150, 0), (187, 40), (225, 0), (262, 40)])
  sample_rate: SampleRate = each(3000.0, 8000.0, 16_000.0, 44_100.0, 96_000.0)
  (stray, whole) = powers_of_beat(zigzag, each(16.0, 19.0, 22.0, 26.0), sample_rate)
  expect whole > 0.0001 and stray <= whole * decibels(-70.0)
}

// This is the worst that a search found. A long segment's strike ends abruptly.
test "the beat of a coast with two long segments has false tones 60 dB under it at most" {
  spike = drawing_of([(148, 78), (0, 0), (112, 0), (133, 0), (187, 0), (225, 0), (262, 0)])
  (stray, whole) = powers_of_beat(spike, 2.2, 11_025.0)
  expect 10.0 * (stray / whole).log10() <= -60.0
}

test "no drawing's buzz has a false tone, at any key or zoom" (
  sample: AnyDrawing,
  semitones: Semitones,
  slowing: u8,
) {
  // These rates are multiples of 8 Hz, and 8,004 isn't, so a tone that's folded down misses them.
  sample_rate = 8004.0
  hertz = 128.0 - 8.0 * F64(slowing % 13)
  var player = Player(sample_rate, sample.drawing(), 7.0 + F64(semitones) / 12.0 - hertz.log2())
  player.cue.score.pace.semitones = semitones
  _ = player.play(0.2)
  samples = player.play(0.26)[..2001].list()
  harmonics = List.filled_by((0.45 * sample_rate / hertz).to_int_clamped(), i => hertz * F64(i + 1))
  in_harmonics = harmonics.sum(it => strength(samples, it, sample_rate).powi(2) / 2.0)
  expect (power(samples) - in_harmonics).abs() < 1e-9
}

test "a zoom leaves the gaps between a buzz's harmonics empty" (sample: AnyDrawing) {
  sample_rate = 11_025.0
  var player = Player(sample_rate, sample.drawing(), 0.0)
  _ = player.scroll_to(0.1, 0.25)  // This is the speed of the dive.
  for zoom in [0.2, 0.3, 0.4] {
    samples = faded_at_ends(player.scroll_to(zoom, 0.25))
    hertz = 128.0 / (zoom - 0.05).exp2()
    for harmonic in 0..8 {
      gap = strength(samples, hertz * (F64(harmonic) + 0.5), sample_rate)
      expect gap * gap / 2.0 <= power(samples) * decibels(-60.0)
    }
  }
}
