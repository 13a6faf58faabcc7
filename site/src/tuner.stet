// The In tune switch, which shows the keynote while it's on.
import browser
import ./journey
import ./tuning { Tuning }

live keynote = Tuning(journey.pace, journey.score.first_level).name()

// This listens for clicks and not changes, which don't say when they happened.
fn flip(time_stamp: F64) {
  journey.as_of(time_stamp, () => journey.tune(not journey.is_in_tune))
}

// While one finger is walking, most browsers make no click of another's tap.
fn listen_for_second_finger(label: HTMLElement) {
  label.on_touchstart(event => if journey.is_held and event.touches.size > 1 {
    event.prevent_default()
    flip(event.time_stamp)
  })
}

pub view TuneSwitch() {
  <label on.mount={listen_for_second_finger(element)}>
    <input
      type="checkbox"
      role="switch"
      aria-label="In tune"
      aria-describedby="keynote"
      autocomplete="off"
      checked={journey.is_in_tune}
      on.click={flip(event.time_stamp)}
      on.keydown.enter={if not event.repeat { flip(event.time_stamp) }}
    />
    "In tune"
    <b id="keynote">
      if journey.is_in_tune { {@keynote} }
    </b>
  </label>
}
