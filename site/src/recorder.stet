// The state of the one take: recording it, keeping it through a reload and replaying it.
import storage
import widgets/toasts
import ./course { ticks_a_second }
import ./desk
import ./journey
import ./packing { pack, unpack }
import ./speaker
import ./takes { longest_take }

live packed = storage.slot("take", "", shows_notice: false)

pub live kept = unpack(@packed.value)
pub live is_unsaved = @packed.has_failed

pub fn finish() {
  was_waiting = journey.mode == :waiting
  if journey.finish_recording() is some(recorded) {
    @packed.set(pack(recorded))
    if @packed.has_failed {
      toasts.show("This browser can't keep the take, so a reload will lose it.", kind: :warning)
    }
  } else if was_waiting {
    toasts.show("There was no walk, so nothing was recorded.")
  }
}

// A hidden tab has no frames, but its timers still run.
task finish_when_full {
  run while journey.mode == :recording

  await sleep(1s * longest_take / ticks_a_second)
  finish()
}

pub action replay() {
  skip if running

  chosen = @kept else return
  speaker.wake()

  // A browser that's holding the sound back never says so, and then the replay is only seen.
  for _ in 0..200 {
    if speaker.is_ready { break }
    await sleep(10ms)
  }

  desk.cancel()
  journey.replay(chosen)
}

pub fn stop_replay() {
  replay.stop()
  journey.stop_replay()
}

task report_damage {
  if @packed.is_unreadable or (@kept is none and not @packed.value.is_empty()) {
    toasts.show("The take that this browser kept couldn't be read.", kind: :warning)
  }
}
