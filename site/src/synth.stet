// The synthesizer, which runs on the audio thread. It eases toward each cue's zoom and note, but
// its traveler is always the cue's, since a zoom would magnify any gap between the two.
import ./oscillator { Oscillator }
import ./point { Point }
import ./roles { Zoom, deepest_zoom }
import ./score { Score }
import ./timbre { SampleRate, harmonic_count, harmonics, waves }

// The waves are retuned once a step.
const fewest_steps_a_second = 680.0
const longest_step = 64

// The loudness is read once a substep. With fewer of those, its sharp corners would fold down into
// false tones.
const substeps_in_step = 8

// These are how long each thing takes to get most of the way to a new value.
const glide_seconds = 0.012
const zoom_seconds = 0.03
const attack_seconds = 0.008
const release_seconds = 0.06
const pulse_seconds = 0.0013

// A faster zoom would be more than an oscillator can glide, and would start new ones at every step.
const most_octaves_a_second = 30.0

// A zoom that's further than this from the page's jumps there, and skips the levels between.
const longest_lag_octaves = 6.0

pub type Volume = Int where 0 <= it <= 100
pub data Cue { score: Score, is_walking: Bool, volume: Volume }

pub type Synth {
  sample_rate: SampleRate,
  cue: Cue,
  score: Score,
  series: List<Point>,
  oscillators: List<Oscillator> = [],
  note: F64 = 0.0,
  volume: F64 = 0.0,
  rough_gain: F64 = 0.0,
  gain: F64 = 0.0,
}
  claim every oscillator in @oscillators { oscillator.sample_rate == @sample_rate }
  claim @series.size == harmonic_count

pub fn Synth.new(sample_rate: SampleRate, cue: Cue) -> Synth {
  series = harmonics(cue.score.traveler.drawing)
  Synth { sample_rate, cue, score: cue.score, series, note: cue.score.bent_note() }
}

pub fn Synth.follow(edit self, cue: Cue) {
  // Nothing eases during a rest, so whatever is left would be heard when the next walk began.
  if @is_silent() { self = Synth(@sample_rate, cue) }

  wanted = cue.score
  if wanted.traveler.drawing != @score.traveler.drawing {
    (@score, @series) = (wanted, harmonics(wanted.traveler.drawing))
  }

  if (wanted.pace.zoom - @score.pace.zoom).abs() > longest_lag_octaves {
    @score.pace.zoom = wanted.pace.zoom
  }

  @score.pace.semitones = wanted.pace.semitones
  @score.first_level = wanted.first_level
  @score.bend = wanted.bend
  @score.traveler = wanted.traveler
  @cue = cue
}

fn Synth.is_silent(self) -> Bool { not @cue.is_walking and @volume < 1e-5 }

pub fn Synth.fill(edit self, edit block: [F32]) {
  step_size = step_size_at(@sample_rate)
  for start in 0..block.size by step_size {
    edit part = block[start..min(start + step_size, block.size)]
    if @is_silent() { part.fill(0.0) } else { @step(edit part) }
  }
}

// How many samples a step has. A power of two divides the browser's blocks evenly.
fn step_size_at(sample_rate: SampleRate) -> Int {
  claim result >= 1 and F64(result) <= 0.0015 * sample_rate

  var size = longest_step
  while F64(size) * fewest_steps_a_second > sample_rate { size /= 2 }
  size
}

fn Synth.step(edit self, edit output: [F32]) {
  // A step lasts 1.5 ms at most.
  proved require F64(output.size) <= 0.0015 * @sample_rate

  @glide(F64(output.size) / @sample_rate)
  @retune()

  var samples = List.filled(output.size, 0.0)
  for edit oscillator in @oscillators { oscillator.add_to(edit samples) }

  substep_size = max(samples.size / substeps_in_step, 1)
  for start in 0..samples.size by substep_size {
    @apply_loudness(edit samples[start..min(start + substep_size, samples.size)])
  }

  for index, sample in samples { output[index] = F32(sample) }
}

fn Synth.glide(edit self, seconds: F64) {
  (from, reach) = (@score.pace.zoom, most_octaves_a_second * seconds)
  zoom = ease(from, @cue.score.pace.zoom, seconds / zoom_seconds).clamp(from - reach, from + reach)
  @score.pace.zoom = zoom.clamp(0.0, deepest_zoom)
  @note = ease(@note, @score.bent_note(), seconds / glide_seconds)
}

fn Synth.apply_loudness(edit self, edit samples: [F64]) {
  // The loudness is read every 0.2 ms, or else at every sample.
  proved require samples.size <= 1 or F64(samples.size) <= 0.0002 * @sample_rate

  seconds = F64(samples.size) / @sample_rate
  if @cue.is_walking {
    @score.traveler.walk(@cue.score.pace, seconds)
    @volume = ease(@volume, (F64(@cue.volume) / 100.0).powi(2), seconds / attack_seconds)
  } else {
    @volume = ease(@volume, 0.0, seconds / release_seconds)
  }

  // Easing turns a jump into a corner, and easing that again rounds it off.
  first_gain = @gain
  @rough_gain = ease(@rough_gain, @volume * @score.loudness(), seconds / pulse_seconds)
  @gain = ease(@gain, @rough_gain, seconds / pulse_seconds)
  for index in 0..samples.size {
    samples[index] *= first_gain + (@gain - first_gain) * F64(index) / F64(samples.size)
  }
}

// A level keeps its oscillator for as long as its pitch glides, so its wave never breaks. If the
// pitch leaps, that oscillator fades out as a new one fades in.
fn Synth.retune(edit self) {
  // A level that has left the tone is on its way to silence.
  claim every oscillator in @oscillators {
    @score.may_play(:tone, oscillator.wave.level) or oscillator.is_fading()
  }

  @oscillators.retain(oscillator => not oscillator.is_silent())
  for edit oscillator in @oscillators { oscillator.fade_out() }
  for wave in waves(@score, @series, @note, @sample_rate) {
    match @oscillators.find_where(oscillator => oscillator.can_glide_to(wave)) {
      some(index) => @oscillators[index].retune(wave)
      none => @oscillators.push(Oscillator(wave, @sample_rate))
    }
  }
}

fn ease(from: F64, to: F64, time: F64) -> F64 { to + (from - to) * (-time).exp() }
