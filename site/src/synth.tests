// These tests listen to the samples themselves.
import math { tau }
import ./drawing { Drawing }
import ./helpers { AnyDrawing, drawing_of, koch, ramp }
import ./roles { Pace }
import ./traveler { Traveler }

fn walking(drawing: Drawing, zoom: Zoom) -> Cue {
  pace = Pace { in_drawing: drawing.segment_count(), zoom }
  Cue { score: Score { traveler: Traveler(drawing), pace }, is_walking: true, volume: 100 }
}

fn Synth.record(edit self, seconds: F64) -> List<F64> {
  var block = List.filled((seconds * @sample_rate).round().to_int_clamped(0, 999_999), F32(0.0))
  @fill(edit block)
  block.map(sample => F64(sample))
}

fn peak(samples: [F64]) -> F64 { samples.map(it => it.abs()).max() else panic("no samples") }

// The amplitude of one frequency in the samples.
fn strength(samples: [F64], hertz: F64, sample_rate: F64) -> F64 {
  var sum = Point {}
  for i, sample in samples {
    sum = sum + Point.at_angle(tau * hertz * F64(i) / sample_rate) * sample
  }

  2.0 * sum.length() / F64(samples.size)
}

test "a buzz has no false tones: all of its power is in harmonics of 128 Hz that can be heard" {
  // Neither rate is a multiple of 128, so a tone that was folded down would miss the harmonics.
  sample_rate: SampleRate = each(8000.0, 44_100.0)
  var synth = Synth(sample_rate, walking(ramp(), 0.0))
  _ = synth.record(0.2)
  samples = synth.record(0.25)
  var power = samples.sum(it => it * it) / F64(samples.size)
  expect power > 0.005
  for hertz in 128..min(16_000, (sample_rate / 2.0).to_int_clamped()) by 128 {
    power -= strength(samples, F64(hertz), sample_rate).powi(2) / 2.0
  }

  expect power.abs() < 1e-10
}

test "the buzz slows into a beat, which follows the drawing's heights" {
  var synth = Synth(8000.0, walking(ramp(), 6.0))
  beats = List.filled_by(4, _ => synth.record(0.125))
  strikes = beats.map(beat => peak(beat[..400]))
  expect strikes[3] < strikes[0] < strikes[1] < strikes[2]
  for beat in beats { expect peak(beat[850..930]) < peak(beat[..400]) / 2.0 }
}

test "the beat opens out into a tune, whose notes are in the sound" {
  var synth = Synth(8000.0, walking(ramp(), 8.0))
  for note in [0, 4, 9, -5] {
    samples = synth.record(0.5)
    pitches = List.filled_by(25, i => i - 12)
    expect pitches.max_by(it => strength(samples, 128.0 * (F64(it) / 12.0).exp2(), 8000.0)) == note
  }
}

test "the sound dies away when the key is let go, and at no volume" {
  cue = walking(koch(), 10.0)
  var synth = Synth(8000.0, cue)
  expect peak(synth.record(0.2)) > 0.05
  synth.follow(each(Cue { ..cue, is_walking: false }, Cue { ..cue, volume: 0 }))
  _ = synth.record(0.8)
  expect peak(synth.record(0.1)) < 1e-20
}

test "a straight coast is silent until it's redrawn" {
  var synth = Synth(8000.0, walking(drawing_of([(100, 0), (200, 0)]), 0.0))
  expect peak(synth.record(0.1)) == 0.0
  synth.follow(walking(koch(), 0.0))
  expect peak(synth.record(0.1)) > 0.1
}

test "nothing clicks while the levels are handed from role to role" {
  var cue = walking(ramp(), 0.0)
  var synth = Synth(48_000.0, cue), samples = List<F64>()
  for frame in 0..45 {
    cue.score.pace.zoom = F64(frame) / 3.0
    synth.follow(cue)
    samples.append(synth.record(1.0 / 60.0))
    cue.score.traveler.walk(cue.score.pace, 1.0 / 60.0)
  }

  // A click has every frequency, and repeated differences keep only those above the highest
  // partial.
  for _ in 0..60 {
    samples = List.filled_by(samples.size - 1, i => (samples[i + 1] - samples[i]) / 2.0)
  }

  expect peak(samples) < 1e-4
}

test "the sound catches up with the map's traveler, or jumps there if they're far ahead" {
  var cue = walking(koch(), 12.0)
  var synth = Synth(3000.0, cue)
  cue.score.traveler.walk(cue.score.pace, each(0.2, -0.2, 20.0))
  for _ in 0..40 {
    synth.follow(cue)
    _ = synth.record(0.1)
    cue.score.traveler.walk(cue.score.pace, 0.1)
  }

  lag = cue.score.traveler.lead_over(synth.score.traveler, cue.score.pace)
  expect lag is some(seconds) and seconds.abs() < 0.005
}

test "no drawing or zoom is loud enough to clip" (
  first: AnyDrawing,
  second: AnyDrawing,
  from: Zoom,
  to: Zoom,
) {
  var synth = Synth(4000.0, walking(first.drawing(), from))
  expect synth.record(0.08).all(sample => sample.abs() < 0.9)
  synth.follow(walking(second.drawing(), to))
  expect synth.record(0.08).all(sample => sample.abs() < 0.9)
}

test "a new key, or a level to follow, changes the pitch of a buzz that's already playing" {
  var cue = walking(ramp(), 0.0)
  var synth = Synth(8000.0, cue)
  expect strength(synth.record(0.25), 128.0, 8000.0) > 0.1

  cue.score.pace.semitones = 12
  synth.follow(cue)
  raised = synth.record(0.25)
  expect strength(raised, 256.0, 8000.0) > 0.1 and strength(raised, 128.0, 8000.0) < 0.01

  cue.score.first_level = 2
  synth.follow(cue)
  followed = synth.record(0.25)
  expect strength(followed, 1024.0, 8000.0) > 0.05 and strength(followed, 256.0, 8000.0) < 0.01
}
