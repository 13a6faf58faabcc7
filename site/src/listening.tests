// Plays the synthesizer as the page does, and measures its samples, for the tests that listen.
import math { pi, tau }
import ./drawing { Drawing }
import ./performer { Performer }
import ./point { Point }
import ./presets { Preset }
import ./roles { Pace, Semitones, Zoom }
import ./score { Score }
import ./synth { Cue, Synth }
import ./takes { Take }
import ./timbre { SampleRate }
import ./traveler { Traveler }

const frame_seconds = 1.0 / 62.5

// The next samples of a synthesizer or a performer.
pub fn samples_from(size: Size, fill: fn(edit [F32])) -> List<F64> {
  var block = List.filled(size, F32(0.0))
  fill(edit block)
  block.map(sample => F64(sample))
}

// The first samples of a take, at full volume and with no echo.
pub fn samples_of(kept: Take, sample_rate: SampleRate, size: Size) -> List<F64> {
  var performer = Performer(sample_rate, kept.playback(0), 100)
  samples_from(size, (edit block) => performer.fill(edit block))
}

pub fn walking(drawing: Drawing, zoom: Zoom) -> Cue {
  pace = Pace { in_drawing: drawing.segment_count(), zoom }
  Cue { score: Score { traveler: Traveler(drawing), pace }, is_walking: true, volume: 100 }
}

// Gives the synthesizer cues as a performer does, but of any zoom and place that a test likes.
pub data Player { sample_rate: SampleRate, cue: Cue, synth: Synth }

pub fn Player.new(sample_rate: SampleRate, drawing: Drawing, zoom: Zoom) -> Player {
  cue = walking(drawing, zoom)
  Player { sample_rate, cue, synth: Synth(sample_rate, cue) }
}

// What someone can do to the pitch, all at once, as it plays.
pub type Change = key(Semitones) | preset(Preset) | zoom(Zoom)

pub fn Player.change(edit self, change: Change) {
  match change {
    :key(semitones) => @cue.score.pace.semitones = semitones
    :preset(preset) => {
      @cue.score.traveler.move_to(preset.drawing())
      @cue.score.pace.in_drawing = preset.drawing().segment_count()
    }
    :zoom(zoom) => @cue.score.pace.zoom = zoom
  }
}

pub fn Player.play(edit self, seconds: F64) -> List<F64> {
  @scroll_to(@cue.score.pace.zoom, seconds)
}

// Scrolls at a steady speed, and returns what's heard on the way.
pub fn Player.scroll_to(edit self, zoom: Zoom, seconds: F64) -> List<F64> {
  frames = (seconds / frame_seconds).round().to_int_clamped(1, 9999)
  per_frame = (zoom - @cue.score.pace.zoom) / F64(frames)
  frame_size = (frame_seconds * @sample_rate).round().to_int_clamped()
  var samples = List<F64>()
  for frames_left in reverse 0..frames {
    @cue.score.pace.zoom = zoom - per_frame * F64(frames_left)
    @synth.follow(@cue)
    samples.append(samples_from(frame_size, (edit block) => @synth.fill(edit block)))
    if @cue.is_walking {
      @cue.score.traveler.walk(@cue.score.pace, F64(frame_size) / @sample_rate)
    }
  }

  samples
}

pub fn peak(samples: [F64]) -> F64 { samples.map(it => it.abs()).max() else panic("no samples") }

// The amplitude of one frequency in the samples.
pub fn strength(samples: [F64], hertz: F64, sample_rate: F64) -> F64 {
  var sum = Point {}
  for i, sample in samples {
    sum = sum + Point.at_angle(tau * hertz * F64(i) / sample_rate) * sample
  }

  2.0 * sum.length() / F64(samples.size)
}

// The strongest pitch from 64 Hz up to `highest`. Both are in semitones above 128 Hz.
pub fn pitch(samples: [F64], sample_rate: F64, highest: Int = 12) -> Int {
  List
      .filled_by(highest + 13, i => i - 12)
      .max_by(it => strength(samples, 128.0 * (F64(it) / 12.0).exp2(), sample_rate))
    else panic("no pitch is that low")
}

// The cut ends of a recording would be heard at every frequency.
pub fn faded_at_ends(samples: [F64]) -> List<F64> {
  List.filled_by(samples.size, i => samples[i] * (pi * F64(i) / F64(samples.size)).sin().powi(4))
}

// The strongest frequency within a semitone of this one, to a tenth of a cent.
pub fn hertz_near(samples: [F64], hertz: F64, sample_rate: F64) -> F64 {
  faded = faded_at_ends(samples)
  var best = hertz
  for cents in [10.0, 1.0, 0.1] {
    tries = List.filled_by(21, i => best * (F64(i - 10) * cents / 1200.0).exp2())
    best = tries.max_by(it => strength(faded, it, sample_rate)) else panic("there are 21")
  }

  best
}

pub fn decibels(number: F64) -> F64 { 10.0.pow(number / 10.0) }

pub fn power(samples: [F64]) -> F64 { samples.sum(it => it * it) / F64(samples.size) }

// The power of whatever doesn't repeat after this many samples. Every level's rate is a multiple of
// the slowest's, so all that belongs in the sound repeats with that level, and a false tone
// doesn't.
pub fn stray_power(samples: [F64], period: Int) -> F64 {
  power(List.filled_by(samples.size - period, i => samples[i + period] - samples[i])) / 2.0
}

// The zoom at which level 1 takes this many samples.
pub fn zoom_for_period(period: Int, sample_rate: F64) -> Zoom {
  7.0 - (sample_rate / F64(period)).log2()
}

// A click has every frequency, and at 48 kHz, repeated differences keep only those above the
// highest partial.
pub fn loudest_click(take samples: List<F64>) -> F64 {
  for _ in 0..60 {
    samples = List.filled_by(samples.size - 1, i => (samples[i + 1] - samples[i]) / 2.0)
  }

  peak(samples)
}

// The left and the right channel of a WAV file, in which full scale is 1.
pub fn channels_of(file: [u8]) -> (List<F64>, List<F64>) {
  samples = file[44..].chunks(2).map(pair => F64(i16.wrap(pair.le16(0) else 0)) / 32_768.0)
  pairs = samples.size / 2
  (List.filled_by(pairs, i => samples[2 * i]), List.filled_by(pairs, i => samples[2 * i + 1]))
}
