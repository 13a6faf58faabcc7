// Connects the synthesizer to the browser's audio.
import browser
import sound
import ./journey
import ./performer { Performer }
import ./reverb
import ./synth { Volume }
import ./takes { Playback }
import ./timbre { SampleRate }

// How far the synthesizer has got. `wake` leads from asleep to loading, and from failed to
// retrying. Each of those ends in loaded, which is for good, or else in failed.
type Stage = asleep | loading(AudioContext) | failed | retrying(AudioContext) | loaded(AudioContext)

var stage = Stage.asleep

// Whether the browser said no when it was last asked for sound, which it can at any stage.
var is_refused = false

pub var volume: Volume = 90

// What the rest of the page needs to know. Until it's ready, whatever starts may lose its first
// notes.
pub type Status = asleep | starting | ready | not_loaded | refused

pub live status = if @is_refused { Status.refused } else { status_at(@stage, resume.running) }

fn status_at(reached: Stage, is_resuming: Bool) -> Status {
  match reached {
    :asleep => :asleep
    :loading(_) => :starting
    :failed | :retrying(_) => :not_loaded
    :loaded(_) => if is_resuming { :starting } else { :ready }
  }
}

live audio = match @stage {
  :asleep | :failed => none
  :loading(context) | :retrying(context) | :loaded(context) => some(context)
}

pub fn set_volume(level: Volume) { @volume = level }

// A browser only lets sound start in a click, a key press or the end of a touch.
pub fn wake() {
  if @audio is none and window.supports("AudioContext") {
    @stage = if @stage is :failed { :retrying(AudioContext()) } else { :loading(AudioContext()) }
  }

  // A page with no https has no audio worklet.
  if @audio is some(context) and context.supports("audioWorklet") {
    resume(context)
  } else {
    @is_refused = true
  }
}

// The first touch is too soon to ask until it lifts, and the caption says so while the sound is
// asleep. After a failure the page has been used already, so a finger can try again as it lands.
pub fn wake_on_press(is_touch: Bool) {
  if not is_touch or @stage is :failed | :retrying(_) { wake() }
}

// Waits until the sound that's been woken is ready, or it's plain that it won't be soon.
pub fn wait_for_start() {
  await until @stage is not :loading(_) | :retrying(_)

  // A browser that's holding the sound back never says so.
  await race(() => await sleep(2s), () => await until not resume.running)
}

action resume(context: AudioContext) {
  overlap if running

  await context.resume() catch _ {
    @is_refused = true
    return
  }

  @is_refused = false
}

// A context remembers that a script failed to load, so the next `wake` needs a new one.
action give_up(context: AudioContext) {
  overlap if running

  resume.stop()
  @stage = :failed
  await context.close()
}

task play {
  loop {
    await until @audio is not none
    if @audio is some(context) { await load_and_play(context) }
  }
}

// This only returns if the synthesizer can't be loaded.
fn load_and_play(context: AudioContext) {
  sample_rate = SampleRate.of(context.sample_rate) else panic("Web Audio has no such sample rate")
  first = journey.heard
  var (node, kept) = await sound.keep(
    context,
    () => Performer(sample_rate, first, 0),
    Performer.fill,
  ) else return give_up(context)

  connect(context, node)
  @stage = :loaded(context)
  var sent: Playback? = none
  loop {
    (playback, level, time, now) = (journey.heard, @volume, journey.time, journey.now())
    news = if sent == playback { none } else { some(playback) }
    await kept.run((edit it) => {
      it.volume = level
      if news is some(changed) { it.play(changed, now) } else { it.keep_up_with(now) }
    })

    sent = playback
    await until journey.time != time or @volume != level or journey.heard != playback
  }
}

fn connect(context: AudioContext, source: AudioNode) {
  (left, right) = reverb.impulses(context.sample_rate)
  buffer = AudioBuffer(length: left.size, number_of_channels: 2, sample_rate: context.sample_rate)
  buffer.copy_to_channel(Float32Array(left), 0)
  buffer.copy_to_channel(Float32Array(right), 1)

  cove = ConvolverNode(context, buffer: buffer)
  echo = GainNode(context, gain: reverb.gain_at(context.sample_rate))
  source.connect(context.destination)
  source.connect(cove)
  cove.connect(echo)
  echo.connect(context.destination)
}
