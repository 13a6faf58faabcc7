// The row of buttons for the take.
import icons { Icon }
import ./journey
import ./keys
import ./recorder
import ./wording { time_text }

live is_recording = journey.mode is :waiting | :recording

pub view Deck() {
  <div class="deck" role="group" aria-label="Take">
    <RecordButton/>
    <Readout/>
  </div>
}

view RecordButton() {
  fn press() {
    if @is_recording { return recorder.finish() }
    journey.record()

    // Otherwise someone who had tabbed here would finish the take by trying to walk.
    keys.take_back_space()
  }

  <button
    class="record"
    class.on={@is_recording}
    on.click={journey.as_of(event.time_stamp, () => press())}
  >
    <Icon name={if @is_recording { icons.square } else { icons.circle }}/>
    if @is_recording { "Finish" } else { "Record" }
  </button>
}

fn status() -> Str {
  match journey.mode {
    :waiting => "Waiting for a walk"
    :recording => "Recording"
    :playing if recorder.kept is none => "No take yet"
    :playing => if recorder.is_unsaved { "Until you reload" } else { "Your take" }
  }
}

fn clock() -> Text {
  match journey.mode {
    :waiting => ""
    :recording => time_text(journey.elapsed)
    :playing => recorder.kept.map(it => time_text(it.ticks)) else ""
  }
}

view Readout() {
  <div class="readout">
    <span role="status">{status()}</span>
    <span role="timer">{clock()}</span>
  </div>
}
