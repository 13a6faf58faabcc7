// These tests compare a change of note with a slow model of a perfect glide, whose pitch moves at
// every sample. Whatever differs is counted as a false tone.
import math { tau }
import ./helpers { AnyDrawing }
import ./listening { decibels, power, samples_from, walking }
import ./point { Point }
import ./presets { Preset }
import ./roles { Semitones, Zoom }
import ./synth { Cue, Synth, envelope, step_seconds }
import ./timbre { SampleRate, harmonic_count, harmonics, waves }

const glide_seconds = 0.012
const easing_seconds = 0.006

// One level's sound is the x of each point, and y is the same with its phase turned by a quarter.
data Voice { amplitudes: List<Point>, points: List<Point> }

// Each level's part of a walk whose note glides to a new one from this time on.
fn perfect_glide(
  sample_rate: SampleRate,
  cue: Cue,
  to: F64,
  begins: F64,
  size: Size,
) -> List<Voice> {
  (from, series) = (F64(cue.score.note()), harmonics(cue.score.traveler.drawing))
  silent = Voice { amplitudes: List.filled(harmonic_count, Point {}), points: [] }
  var voices = List.filled(waves(cue.score, series, from, sample_rate).size, silent)

  // A note of 12 makes this run twice as fast as a clock.
  var tape_seconds = 0.0
  for i, gain in envelope(sample_rate, cue, size) {
    gliding = max((F64(i) + 0.5) / sample_rate - begins, 0.0)
    note = to + (from - to) * (-gliding / glide_seconds).exp()
    for at, wave in waves(cue.score, series, note, sample_rate) {
      edit eased = voices[at].amplitudes
      cycles = wave.octave.exp2() * tape_seconds
      var sum = Point {}
      for index, partial in wave.partials {
        sum = sum + eased[index] * Point.at_angle(tau * cycles * F64(index + 1))
        gap = partial.amplitude - eased[index]
        eased[index] = partial.amplitude - gap * (-1.0 / (easing_seconds * sample_rate)).exp()
      }

      voices[at].points.push(sum * gain)
    }

    tape_seconds += (note / 12.0).exp2() / sample_rate
  }

  voices
}

// Takes out of the samples as much of this sound as they have.
fn remove_sound(edit samples: [F64], sound: [F64]) {
  if power(sound) == 0.0 { return }
  share = List.filled_by(sound.size, i => samples[i] * sound[i]).sum() / sound.sum(it => it * it)
  for i, value in sound { samples[i] -= share * value }
}

// Walks to just past the next corner of the quickest level that has a say in the note.
fn pass_corner(edit cue: Cue) {
  level = cue.score.pace.level_at(0.5)
  seconds = (1.0 - cue.score.traveler.phase(level)) / cue.score.pace.octave(level).exp2()
  cue.score.traveler.walk(cue.score.pace, seconds + 1e-5)
}

// The power of the false tones and of the whole sound, in the 30 ms after that corner.
fn powers_of_glide(sample_rate: SampleRate, take cue: Cue) -> (F64, F64) {
  to = F64(cue.score.note())

  // The walk starts as long before, which is a whole number of the synthesizer's steps.
  half = (0.03 * sample_rate).to_int_clamped().ceil_div(64) * 64
  run_up = F64(half) / sample_rate
  cue.score.traveler.walk(cue.score.pace, -run_up)
  var synth = Synth(sample_rate, cue)
  samples = samples_from(2 * half, (edit block) => synth.fill(edit block))

  // A step plays the pitch that's due at its end, so the glide runs about half a step early.
  step = step_seconds(sample_rate)
  early = glide_seconds - step / ((step / glide_seconds).exp() - 1.0)
  voices = perfect_glide(sample_rate, cue, to, run_up - early, samples.size)
  heard = samples[half..]
  var strays = List.filled_by(half, i => heard[i] - voices.sum(voice => voice.points[half + i].x))

  // A level that a falling note brings into hearing starts at any phase, which is no false tone.
  for voice in voices {
    remove_sound(edit strays, voice.points[half..].map(point => point.x))
    remove_sound(edit strays, voice.points[half..].map(point => point.y))
  }

  (power(strays), power(heard))
}

test "Headland's first notes at Tune glide, with false tones 40 dB under the sound at most" {
  sample_rate: SampleRate = each(8000.0, 16_000.0, 44_100.0, 48_000.0)
  var cue = walking(Preset.headland.drawing(), 10.5)
  for semitones in [4, 5, -7, -7, 7] {
    from = cue.score.note()
    pass_corner(edit cue)
    expect cue.score.note() - from == semitones
    (stray, whole) = powers_of_glide(sample_rate, cue)
    expect whole > 0.0001 and stray <= whole * decibels(-40.0)
  }
}

test "a preset's glides at Tune have false tones 33 dB under the sound at most" {
  sample_rate: SampleRate = each(8000.0, 44_100.0)
  drawing = Preset.all[each(0..Preset.all.size)].drawing()
  var cue = walking(drawing, 10.5)
  while cue.score.traveler.side == 0 {
    pass_corner(edit cue)
    (stray, whole) = powers_of_glide(sample_rate, cue)
    expect whole > 0.0001 and stray <= whole * decibels(-33.0)
  }
}

test "any drawing's glide has false tones 20 dB under the sound at most" (
  sample: AnyDrawing,
  zoom: Zoom,
  semitones: Semitones,
  corners: u8,
) {
  var cue = walking(sample.drawing(), zoom)
  cue.score.pace.semitones = semitones
  for _ in 0..=corners { pass_corner(edit cue) }
  (stray, whole) = powers_of_glide(44_100.0, cue)
  expect stray <= whole * decibels(-20.0)
}
