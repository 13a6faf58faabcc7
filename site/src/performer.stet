// Gives the synthesizer its cues. It follows a playback on the sound's own clock, so a slow frame
// can't upset the music, and a walk, its replay and its file are all played alike.
import ./course { ticks_a_second }
import ./session { tick_at }
import ./synth { Cue, Synth, Volume }
import ./takes { Playback }
import ./timbre { SampleRate }

// A cue can be given after this many samples, which is one of the browser's blocks.
pub const block_size = 128

// Sound is made in bursts, so the two clocks never quite agree. A jump would be heard in the beat,
// so the sound's is left alone unless it's this many ticks behind the page's, or ahead of it.
const most_behind = 2.0
const most_ahead = 25.0

// A jump would lose a replay's notes, so it may trail the page by much more.
const most_behind_in_replay = 50.0

pub type Performer {
  sample_rate: SampleRate,
  synth: Synth,
  playback: Playback,
  // This is in ticks, as the page's time is.
  time: F64,
  pub volume: Volume,
  needs_cue: Bool = true,
}

pub fn Performer.new(
  sample_rate: SampleRate,
  take playback: Playback,
  volume: Volume,
) -> Performer {
  cue = Cue { score: playback.course.score_after(0.0), is_walking: false, volume }
  time = F64(playback.tick)
  Performer { sample_rate, synth: Synth(sample_rate, cue), playback, time, volume }
}

// Changes to a playback that the page sent when its own clock said `now`.
pub fn Performer.play(edit self, take playback: Playback, now: F64) {
  // However late a replay comes, it starts from its first moment.
  claim if playback.last_tick() is not none {
    identical(@playback, playback) and @time == F64(playback.tick)
  }

  if playback.last_tick() is not none {
    (@playback, @time, @needs_cue) = (playback, F64(playback.tick), true)
    return
  }

  // The page can come to a replay's end first, and then the sound is left to finish it.
  if @playback.last_tick() is some(last) and playback.tick >= last {
    if not playback.course.is_walking { return }
  }

  if not @playback.course.is_walking or @time > now + most_ahead { @time = now }
  @time = max(@time, F64(playback.tick))
  (@playback, @needs_cue) = (playback, true)
  @keep_up_with(now)
}

// The sound falls behind whenever the device runs short of samples.
pub fn Performer.keep_up_with(edit self, now: F64) {
  slack = if @playback.last_tick() is none { most_behind } else { most_behind_in_replay }
  if @time < now - slack { @time = now }
}

pub fn Performer.fill(edit self, edit samples: [F32]) {
  for start in 0..samples.size by block_size {
    if @needs_cue or tick_at(@time) > @playback.tick { @give_cue() }
    end = min(start + block_size, samples.size)
    @synth.fill(edit samples[start..end])
    @time += F64((end - start) * ticks_a_second) / @sample_rate
  }
}

fn Performer.give_cue(edit self) {
  @playback.advance_to(tick_at(@time))
  score = @playback.course.score_after(@time - @time.floor())
  @synth.follow(Cue { score, is_walking: @playback.course.is_walking, volume: @volume })
  @needs_cue = false
}
