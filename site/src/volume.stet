// The volume slider.
import icons { Icon }
import ./focus
import ./speaker

pub view VolumeSlider() {
  fn press_key(event: KeyEvent) {
    if not event.key.starts_with("Arrow") { return }

    // An arrow changes either the volume or the zoom, and never both.
    if focus.keeps_arrows() { event.stop_propagation() } else { event.prevent_default() }
  }

  <label on.pointerdown={focus.take_back_arrows()}>
    <Icon name={if speaker.volume == 0 { icons.volume_x } else { icons.volume_2 }}/>
    <input
      type="range"
      aria-label="Volume"
      min="0"
      max="100"
      value={speaker.volume}
      on.input={speaker.set_volume(value)}
      on.keydown={press_key(event)}
    />
  </label>
}
