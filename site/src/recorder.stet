// The state of the one take: recording it, keeping it through a reload and replaying it.
import storage
import widgets/toasts
import ./course { ticks_a_second }
import ./desk
import ./journey
import ./packing { pack, unpack }
import ./sharing
import ./speaker
import ./takes { Take, longest_take }

live packed = storage.slot("take", "", shows_notice: false)

live own = unpack(@packed.value)

// A link's take is offered in front of the player's own, and is never kept in its place.
var received: Take? = none

pub live offered = if @received is none { @own } else { @received }
pub live is_received = @received is not none
pub live is_unsaved = @packed.has_failed

pub fn offer(take from_link: Take?) { @received = from_link }

pub fn finish() {
  if keep_recording() { sharing.drop_take_link() }
}

// Ends any recording, and says whether that made a take. This leaves the address alone.
pub fn keep_recording() -> ignorable Bool {
  was_recording = journey.is_recording_on
  recorded = journey.finish_recording() else {
    if was_recording { toasts.show("There was no walk, so nothing was recorded.") }
    return false
  }

  @packed.set(pack(recorded))
  @received = none
  if @packed.has_failed {
    toasts.show("This browser can't keep the take, so a reload will lose it.", kind: :warning)
  }

  true
}

// A hidden tab has no frames, but its timers still run.
task finish_when_full {
  run while journey.mode == :recording

  await sleep(1s * longest_take / ticks_a_second)
  finish()
}

// If the replay has been stopped or taken over meanwhile, journey.replay does nothing.
pub action replay() {
  restart if running

  chosen = @offered else return
  speaker.wake()
  desk.cancel()
  journey.wait_for_sound()
  await speaker.wait_for_start()
  if speaker.status != :ready {
    // The replay is only seen. If the sound does come, it starts over, so that no note is missed.
    journey.replay(chosen, has_sound: false)
    await until speaker.status == :ready
  }

  journey.replay(chosen, has_sound: true)
}

task report_damage {
  if @packed.is_unreadable or (@own is none and not @packed.value.is_empty()) {
    toasts.show("The take that this browser kept couldn't be read.", kind: :warning)
  }
}
