// The In tune switch, which shows the keynote while it's on.
import browser
import ./input
import ./journey
import ./second_finger
import ./tuning { Tuning }

live keynote = Tuning(journey.pace, journey.score.first_level).name()

pub view TuneSwitch() {
  <label on.mount={second_finger.listen_on_switch(element)}>
    <input
      type="checkbox"
      role="switch"
      aria-label="In tune"
      aria-describedby="keynote"
      autocomplete="off"
      checked={journey.is_in_tune}
      // A change wouldn't say when it happened, as a click does.
      on.click={input.flip_switch(event.time_stamp)}
      on.keydown.enter={if not event.repeat { input.flip_switch(event.time_stamp) }}
    />
    "In tune"
    <b id="keynote">
      if journey.is_in_tune { {@keynote} }
    </b>
  </label>
}
