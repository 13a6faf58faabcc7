// The In tune switch, which shows the keynote while it's on.
import browser
import ./input
import ./journey
import ./tuning { Tuning }

live keynote = Tuning(journey.pace, journey.score.first_level).name()

// While one finger is walking, most browsers make no click of another's tap.
fn listen_for_second_finger(label: HTMLElement) {
  label.on_touchstart(event => if journey.is_held and event.touches.size > 1 {
    event.prevent_default()
    input.flip_switch(event.time_stamp)
  })
}

pub view TuneSwitch() {
  <label on.mount={listen_for_second_finger(element)}>
    <input
      type="checkbox"
      role="switch"
      aria-label="In tune"
      aria-describedby="keynote"
      autocomplete="off"
      checked={journey.is_in_tune}
      // A change wouldn't say when it happened, as a click does.
      on.click={input.flip_switch(event.time_stamp)}
      on.keydown.enter={if not event.repeat { input.flip_switch(event.time_stamp) }}
    />
    "In tune"
    <b id="keynote">
      if journey.is_in_tune { {@keynote} }
    </b>
  </label>
}
