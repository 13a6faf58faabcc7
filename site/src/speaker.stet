// Connects the synthesizer to the browser's audio.
import browser
import icons { Icon }
import sound
import ./journey
import ./keys
import ./performer { Performer }
import ./reverb
import ./synth { Volume }
import ./takes { Playback }
import ./timbre { SampleRate }

pub type Status = asleep | awake | unavailable

pub var status = Status.asleep
var audio: AudioContext? = none
var volume: Volume = 90
var is_connected = false

// Whether the last try at loading the sound failed.
pub var has_failed = false

pub live is_loading = @audio is not none and not @is_connected
pub live is_starting = resume.running

// Whatever starts before this is true may lose its first notes.
pub live is_playing = @is_connected and not @is_starting and @status == :awake

// A browser only lets sound start in a click, a key press or the end of a touch.
pub fn wake() {
  if @audio is none and window.supports("AudioContext") { @audio = AudioContext() }

  // A page with no https has no audio worklet.
  if @audio is some(context) and context.supports("audioWorklet") {
    resume(context)
  } else {
    @status = :unavailable
  }
}

action resume(context: AudioContext) {
  overlap if running

  if @status == :asleep { @status = :awake }
  await context.resume() catch _ {
    @status = :unavailable
    return
  }

  @status = :awake
}

// A context remembers that a script failed to load, so the next `wake` needs a new one.
action give_up(context: AudioContext) {
  overlap if running

  resume.stop()
  (@audio, @has_failed) = (none, true)
  await context.close()
}

task play {
  run while @audio is not none

  context = @audio else return
  sample_rate = SampleRate.of(context.sample_rate) else panic("Web Audio has no such sample rate")
  first = journey.heard
  var (node, kept) = await sound.keep(
    context,
    () => Performer(sample_rate, first, 0),
    Performer.fill,
  ) else return give_up(context)

  connect(context, node)
  (@is_connected, @has_failed) = (true, false)
  var sent: Playback? = none
  loop {
    (playback, level, time, now) = (journey.heard, @volume, journey.time, journey.now())
    news = if sent == playback { none } else { some(playback) }
    await kept.run((edit it) => {
      it.volume = level
      if news is some(changed) { it.play(changed, now) } else { it.keep_up_with(now) }
    })

    sent = playback
    await until journey.time != time or @volume != level or journey.heard != playback
  }
}

fn connect(context: AudioContext, source: AudioNode) {
  (left, right) = reverb.impulses(context.sample_rate)
  buffer = AudioBuffer(length: left.size, number_of_channels: 2, sample_rate: context.sample_rate)
  buffer.copy_to_channel(Float32Array(left), 0)
  buffer.copy_to_channel(Float32Array(right), 1)

  cove = ConvolverNode(context, buffer: buffer)
  echo = GainNode(context, gain: reverb.gain_at(context.sample_rate))
  source.connect(context.destination)
  source.connect(cove)
  cove.connect(echo)
  echo.connect(context.destination)
}

pub view VolumeSlider() {
  fn press_key(event: KeyEvent) {
    if not event.key.starts_with("Arrow") { return }

    // An arrow changes either the volume or the zoom, and never both.
    if keys.focus_has_arrows { event.stop_propagation() } else { event.prevent_default() }
  }

  <label on.pointerdown={keys.take_back_arrows()}>
    <Icon name={if @volume == 0 { icons.volume_x } else { icons.volume_2 }}/>
    <input
      type="range"
      aria-label="Volume"
      min="0"
      max="100"
      value={edit @volume}
      on.keydown={press_key(event)}
    />
  </label>
}
