// These tests listen to the samples themselves.
import ./helpers { AnyDrawing, drawing_of, koch, lead_over, ramp }
import ./listening {
  Change, Player, loudest_click, peak, pitch, power, samples_from, stray_power, strength, walking,
  zoom_for_period,
}
import ./presets { Preset }

fn Synth.listen(edit self, seconds: F64) -> List<F64> {
  samples_from((seconds * @sample_rate).round().to_int_clamped(), (edit block) => @fill(edit block))
}

test "a buzz has no false tones: all of its power is in harmonics of 128 Hz that can be heard" {
  // Neither rate is a multiple of 128, so a tone that was folded down would miss the harmonics.
  sample_rate: SampleRate = each(8000.0, 44_100.0)
  var synth = Synth(sample_rate, walking(ramp(), 0.0))
  _ = synth.listen(0.2)
  samples = synth.listen(0.25)
  var power = samples.sum(it => it * it) / F64(samples.size)
  expect power > 0.005
  for hertz in 128..min(16_000, (sample_rate / 2.0).to_int_clamped()) by 128 {
    power -= strength(samples, F64(hertz), sample_rate).powi(2) / 2.0
  }

  expect power.abs() < 1e-10
}

test "the buzz slows into a beat, which follows the drawing's heights" {
  var synth = Synth(8000.0, walking(ramp(), 6.0))
  beats = List.filled_by(4, _ => synth.listen(0.125))
  strikes = beats.map(beat => peak(beat[..400]))
  expect strikes[3] < strikes[0] < strikes[1] < strikes[2]
  for beat in beats { expect peak(beat[850..930]) < peak(beat[..400]) / 2.0 }
}

test "the beat opens out into a tune, whose notes are in the sound" {
  var synth = Synth(8000.0, walking(ramp(), 8.0))
  for note in [0, 4, 9, -5] { expect pitch(synth.listen(0.5), 8000.0) == note }
}

// The pitch of level 1, which is two octaves under level 2's.
fn buzz_pitch(samples: [F64]) -> Int { pitch(samples, 8000.0, highest: 6) }

// What's heard on each of the ramp's four segments, the next time that level 1 goes through them.
fn next_phrase(edit player: Player) -> List<List<F64>> {
  seconds = 1.0 / player.cue.score.pace.octave(1).exp2()
  wait = (1.0 - player.cue.score.traveler.phase(1)) * seconds
  samples = player.play(wait + seconds + 0.1)
  start = (wait * player.sample_rate).to_int_clamped()
  size = (seconds / 4.0 * player.sample_rate).to_int_clamped()
  List.filled_by(4, i => samples[start + i * size..start + (i + 1) * size].list())
}

test "scrolling while playing slows one sound from a buzz to a beat to a tune, and back" {
  var player = Player(8000.0, ramp(), 0.0)
  expect buzz_pitch(player.play(0.25)) == 0

  _ = player.scroll_to(6.0, 0.5)
  _ = player.play(5.0)  // The sound can take this long to fall exactly in step with the map.
  beats = next_phrase(edit player)
  strikes = beats.map(beat => peak(beat[..400]))
  expect strikes[3] < strikes[0] < strikes[1] < strikes[2]
  for beat in beats { expect peak(beat[850..930]) < peak(beat[..400]) / 2.0 }
  expect beats.map(beat => pitch(beat, 8000.0)) == [0, 0, 0, 0]

  _ = player.scroll_to(8.0, 0.5)
  expect next_phrase(edit player).map(note => pitch(note, 8000.0)) == [0, 4, 9, -5]

  _ = player.scroll_to(1.0, 0.5)
  _ = player.play(0.2)
  expect buzz_pitch(player.play(0.25)) == -12
}

test "the pitch is within a semitone of the map's zoom, while that moves an octave a second" {
  var player = Player(8000.0, ramp(), 0.0)
  for semitones in [2, 4, 6, 8, 10, 12] {
    heard = buzz_pitch(player.scroll_to(F64(semitones) / 12.0, 1.0 / 6.0))

    // Halfway through this stretch, the map was a semitone short of its end.
    expect 0 <= heard + (semitones - 1) <= 1
  }
}

test "a jump of the zoom is heard as a glide, which is over in a fifth of a second" {
  var player = Player(8000.0, ramp(), 0.0)
  _ = player.play(0.1)
  expect -10 < buzz_pitch(player.scroll_to(1.0, 0.0) + player.play(0.016)) < -2
  _ = player.play(0.16)
  expect buzz_pitch(player.play(0.1)) == -12
}

test "the sound dies away when the key is let go, and at no volume" {
  cue = walking(koch(), 10.0)
  var synth = Synth(8000.0, cue)
  expect peak(synth.listen(0.2)) > 0.05
  synth.follow(each(Cue { ..cue, is_walking: false }, Cue { ..cue, volume: 0 }))
  _ = synth.listen(0.8)
  expect peak(synth.listen(0.1)) < 1e-20
}

test "a straight coast is silent until it's redrawn" {
  var synth = Synth(8000.0, walking(drawing_of([(100, 0), (200, 0)]), 0.0))
  expect peak(synth.listen(0.1)) == 0.0
  synth.follow(walking(koch(), 0.0))
  expect peak(synth.listen(0.1)) > 0.1
}

test "a coast that's straightened during a rest is silent from the start" {
  var player = Player(8000.0, koch(), 0.0)
  _ = player.play(0.2)
  player.cue.is_walking = false
  _ = player.play(1.0)
  player.cue = walking(drawing_of([(100, 0), (200, 0)]), 0.0)
  expect peak(player.play(0.1)) == 0.0
}

test "after a rest, a walk sounds just as it would on a fresh page" (
  first: AnyDrawing,
  second: AnyDrawing,
  from: Zoom,
  to: Zoom,
) {
  var synth = Synth(4000.0, walking(first.drawing(), from))
  _ = synth.listen(0.05)
  synth.follow(Cue { ..synth.cue, is_walking: false })
  _ = synth.listen(0.8)

  cue = walking(second.drawing(), to)
  synth.follow(cue)
  var fresh = Synth(4000.0, cue)
  expect synth.listen(0.05) == fresh.listen(0.05)
}

test "nothing clicks while the levels are handed from role to role" {
  var cue = walking(ramp(), 0.0)
  var synth = Synth(48_000.0, cue), samples = List<F64>()
  for frame in 0..45 {
    cue.score.pace.zoom = F64(frame) / 3.0
    synth.follow(cue)
    samples.append(synth.listen(1.0 / 60.0))
    cue.score.traveler.walk(cue.score.pace, 1.0 / 60.0)
  }

  expect loudest_click(samples) < 1e-4
}

test "nothing clicks as a key goes down or comes up, a note changes, or a level is followed" {
  var player = Player(48_000.0, ramp(), 8.0)
  var samples = List.filled(100, 0.0) + player.play(1.6)
  player.cue.score.first_level = 6
  samples.append(player.play(0.1))
  for is_walking in [false, true] {
    player.cue.is_walking = is_walking
    samples.append(player.play(0.2))
  }

  expect loudest_click(samples) < 1e-4
}

test "nothing clicks when a higher key takes over, or another coast is chosen" {
  var player = Player(48_000.0, Preset.breakers.drawing(), 10.5)
  before = player.play(0.1)
  player.change(each(Change.key(12), :preset(:fjords)))
  expect loudest_click(before + player.play(0.05)) < 1e-4
}

test "no change of key, coast or zoom makes any drawing click" (
  sample: AnyDrawing,
  eighths: u8,
  changes: (Change, Change),
) {
  var player = Player(48_000.0, sample.drawing(), F64(eighths) / 8.0)
  var samples = player.play(0.032)
  for change in [changes.0, changes.1] {
    player.change(change)
    samples.append(player.play(0.016))
  }

  expect loudest_click(samples) < 1e-4
}

test "nothing clicks when another coast cuts a strike short" {
  var player =
    Player(48_000.0, drawing_of([(20, 0), (40, 0), (60, 0), (80, 14), (100, 14)]), 15.125)
  _ = player.play(0.032)
  player.change(:key(2))
  before = player.play(0.016)
  player.change(:preset(:snowflake))
  expect loudest_click(before + player.play(0.016)) < 1e-4
}

test "the sound's traveler keeps to the map's, even while its zoom is still catching up" {
  var cue = walking(koch(), 12.0)
  var synth = Synth(3000.0, cue)
  cue.score.traveler.walk(cue.score.pace, each(0.2, -0.2, 20.0))
  cue.score.pace.zoom = each(12.0, 17.0)
  for _ in 0..40 {
    synth.follow(cue)
    _ = synth.listen(0.1)
    cue.score.traveler.walk(cue.score.pace, 0.1)
    lag = lead_over(cue.score.traveler, synth.score.traveler, cue.score.pace)
    expect lag is some(seconds) and seconds.abs() < 1e-5
  }
}

test "no drawing or zoom is loud enough to clip" (
  first: AnyDrawing,
  second: AnyDrawing,
  from: Zoom,
  to: Zoom,
) {
  var synth = Synth(4000.0, walking(first.drawing(), from))
  expect synth.listen(0.08).all(sample => sample.abs() < 0.9)
  synth.follow(walking(second.drawing(), to))
  expect synth.listen(0.08).all(sample => sample.abs() < 0.9)
}

test "a new key, or a level to follow, changes the pitch of a buzz that's already playing" {
  var cue = walking(ramp(), 0.0)
  var synth = Synth(8000.0, cue)
  expect strength(synth.listen(0.25), 128.0, 8000.0) > 0.1

  cue.score.pace.semitones = 12
  synth.follow(cue)
  raised = synth.listen(0.25)
  expect strength(raised, 256.0, 8000.0) > 0.1 and strength(raised, 128.0, 8000.0) < 0.01

  cue.score.first_level = 2
  synth.follow(cue)
  followed = synth.listen(0.25)
  expect strength(followed, 1024.0, 8000.0) > 0.05 and strength(followed, 256.0, 8000.0) < 0.01
}

// Waits for the sound's zoom to arrive.
fn settle(edit player: Player) { _ = player.play(0.85) }

test "after any zoom, just the levels from 16 Hz to 16 kHz are sounding" (
  sample: AnyDrawing,
  from: Zoom,
  eighths: u8,
) {
  var player = Player(8000.0, sample.drawing(), from)
  _ = player.play(0.05)
  _ = player.scroll_to(0.01 + F64(eighths) / 8.0, 0.05)
  settle(edit player)
  pace = player.cue.score.pace
  in_tone = List.filled_by(30, i => i + 1).filter(level => 4.0 < pace.octave(level) < 14.0)
  expect player.synth.oscillators.map(it => Int(it.wave.level)).sorted() == in_tone
}

// The most oscillators that sound at once in the next fifth of a second. Their count sets the work
// of the audio thread, and the tone has up to seven levels.
fn largest_crowd(edit player: Player) -> Int {
  var largest = 0
  for _ in 0..12 {
    _ = player.play(0.016)
    largest = max(largest, player.synth.oscillators.size)
  }

  largest
}

test "a leap back from the deepest zoom doesn't sound every level on the way" {
  var player = Player(8000.0, Preset.breakers.drawing(), 1000.0)
  _ = player.play(0.05)
  player.change(:zoom(0.0))
  expect largest_crowd(edit player) <= 2 * 7
}

test "no change more than doubles the work of the fullest tone" (
  sample: AnyDrawing,
  zoom: Zoom,
  change: Change,
) {
  var player = Player(8000.0, sample.drawing(), zoom)
  _ = player.play(0.05)
  player.change(change)
  expect largest_crowd(edit player) <= 2 * 7
}

test "nothing is heard of the levels that a zoom has made too fast" (
  sample: AnyDrawing,
  sixteenths: u8,
) {
  var player = Player(8000.0, sample.drawing(), F64(sixteenths) / 16.0)
  _ = player.play(0.05)
  _ = player.scroll_to(zoom_for_period(101, 8000.0), 0.05)
  settle(edit player)
  expect stray_power(player.play(0.05), 101) < 1e-14
}

test "nothing is heard of a level's tone once a zoom has made it a beat" {
  var player = Player(8000.0, ramp(), 0.0)
  _ = player.play(0.05)
  _ = player.scroll_to(zoom_for_period(1024, 8000.0), each(0.0, 0.5))
  settle(edit player)
  samples = player.play(0.3)
  expect power(samples) > 0.001 and stray_power(samples, 1024) < 1e-14
}

// The loudness that a fresh synthesizer gives each of its first samples, for a model to use.
pub fn envelope(sample_rate: SampleRate, cue: Cue, size: Size) -> List<F64> {
  var synth = Synth(sample_rate, cue), gains = List.filled(size, 1.0)
  substep_size = max(step_size_at(sample_rate) / substeps_in_step, 1)
  for start in 0..size by substep_size {
    synth.apply_loudness(edit gains[start..start + substep_size])
  }

  gains
}

pub fn step_seconds(sample_rate: SampleRate) -> F64 { F64(step_size_at(sample_rate)) / sample_rate }
