// The state of the one take: recording it, keeping it through a reload and replaying it.
import storage
import widgets/toasts
import ./address
import ./course { ticks_a_second }
import ./desk
import ./journey
import ./packing { pack, unpack }
import ./speaker
import ./takes { Take, longest_take }

live packed = storage.slot("take", "", shows_notice: false)

live own = unpack(@packed.value)

// A link's take is offered in front of the player's own, and is never kept in its place.
var received: Take? = none

pub live offered = if @received is none { @own } else { @received }
pub live is_received = @received is not none
pub live is_unsaved = @packed.has_failed

pub fn offer(take from_link: Take?) { @received = from_link }

// Ends any recording, and keeps its take. That takes the place of a link's, in the address too,
// unless the recording is ending because a new address has arrived.
pub fn finish(keeps_address: Bool = false) {
  claim never uses Storage.set except [keep]

  was_recording = journey.is_recording_on
  recorded = journey.finish_recording() else {
    if was_recording { toasts.show("There was no walk, so nothing was recorded.") }
    return
  }

  keep(recorded)
  @received = none
  if not keeps_address { address.drop_take_link() }
}

fn keep(recorded: Take) {
  @packed.set(pack(recorded))
  if @packed.has_failed {
    toasts.show("This browser can't keep the take, so a reload will lose it.", kind: :warning)
  }
}

// Ends any recording, replay, drag or walk. The take comes first, so it has none of the tidying up.
pub fn stop_everything(keeps_address: Bool = false) {
  finish(keeps_address: keeps_address)
  journey.stop_replay()
  desk.cancel()
  journey.release_all()
}

// A hidden tab has no frames, but its timers still run.
task finish_when_full {
  run while journey.mode == :recording

  await sleep(1s * longest_take / ticks_a_second)
  finish()
}

// If the replay has been stopped or taken over meanwhile, journey.replay does nothing.
pub action replay() {
  restart if running

  chosen = @offered else return
  speaker.wake()
  desk.cancel()
  journey.wait_for_sound()
  await speaker.wait_for_start()
  if speaker.status != :ready {
    // The replay is only seen. If the sound does come, it starts over, so that no note is missed.
    journey.replay(chosen, has_sound: false)
    await until speaker.status == :ready
  }

  journey.replay(chosen, has_sound: true)
}

task report_damage {
  if @packed.is_unreadable or (@own is none and not @packed.value.is_empty()) {
    toasts.show("The take that this browser kept couldn't be read.", kind: :warning)
  }
}
