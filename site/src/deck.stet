// The row of buttons for the take.
import browser
import icons { Icon }
import ./focus
import ./journey
import ./recorder
import ./saving
import ./second_finger { TapButton }
import ./sharing
import ./wording { time_text }

// Record and Finish are one button, so a double click would make a scrap of a take and keep it.
const double_click_ms = 500.0

pub view Deck() {
  // While nothing has the focus, Stet hands the page copies of the keys' events, which have lost
  // the time that they were pressed.
  task hold_focus {
    run while journey.is_recording_on

    loop {
      if document.active_element?.tag_name == "BODY" {
        document.element("div#deck").focus(prevent_scroll: true)
      }

      await sleep(50ms)
    }
  }

  <div id="deck" class="deck" role="group" aria-label="Take" tabindex="-1">
    <RecordButton/>
    <ReplayButton/>
    <Readout/>
    <SaveButton/>
    <button
      disabled={recorder.offered is none}
      on.click={if recorder.offered is some(chosen) { sharing.copy_take_link(chosen) }}
    >
      <Icon name={icons.link}/>"Copy a link to this take"
    </button>
  </div>
}

view RecordButton() {
  var last_press: F64? = none

  fn press(time_stamp: F64) {
    if @last_press is some(last) and time_stamp - last < double_click_ms { return }
    @last_press = time_stamp
    if journey.is_recording_on { return recorder.finish() }
    journey.start_recording()

    // Otherwise someone who had tabbed here would finish the take by trying to walk.
    focus.take_back_space()
  }

  <TapButton
    class="record"
    class.on={journey.is_recording_on}
    disabled={journey.is_replay_on}
    on.press={press(value)}
  >
    <Icon name={if journey.is_recording_on { icons.square } else { icons.circle }}/>
    if journey.is_recording_on { "Finish" } else { "Record" }
  </TapButton>
}

view ReplayButton() {
  <button
    class="replay"
    disabled={journey.is_recording_on or (recorder.offered is none and not journey.is_replay_on)}
    on.click={if journey.is_replay_on { journey.stop_replay() } else { recorder.replay() }}
  >
    <Icon name={if journey.is_replay_on { icons.square } else { icons.play }}/>
    if journey.is_replay_on { "Stop replay" } else { "Replay" }
  </button>
}

view SaveButton() {
  fn press() {
    if saving.is_saving { return saving.cancel() }
    if recorder.offered is some(chosen) { saving.save(chosen) }
  }

  <button
    class="save"
    style.background-size="{if saving.is_saving { saving.percent } else { 0 }}%"
    disabled={recorder.offered is none and not saving.is_saving}
    on.click={press()}
  >
    <Icon name={if saving.is_saving { icons.x } else { icons.download }}/>
    if saving.is_saving { "Cancel {saving.percent}%" } else { "Save sound" }
  </button>
}

fn status() -> Str {
  match journey.mode {
    :waiting_for_walk => "Waiting for a walk"
    :recording => "Recording"
    :waiting_for_sound => "Waiting for the sound"
    :replaying => "Replaying"
    :free_play if recorder.offered is none => "No take yet"
    :free_play if recorder.is_received => "Shared take"
    :free_play => if recorder.is_unsaved { "Until you reload" } else { "Your take" }
  }
}

fn clock() -> Text {
  match journey.mode {
    :waiting_for_walk | :waiting_for_sound => ""
    :recording | :replaying => time_text(journey.elapsed)
    :free_play => recorder.offered.map(it => time_text(it.ticks)) else ""
  }
}

view Readout() {
  <div class="readout">
    <span role="status">{status()}</span>
    <span role="timer">
      {clock()}
      if journey.replay_ticks is some(ticks) { " of {time_text(ticks)}" }
    </span>
    if journey.replay_ticks is some(ticks) {
      <progress aria-label="Replay's progress" max={ticks} value={journey.elapsed}></progress>
    }
  </div>
}
