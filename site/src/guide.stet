// A few words on what's being heard and what to try next, and a button that does it all hands-free.
import icons { Icon }
import ./input { MoveButton }
import ./journey
import ./recorder
import ./roles { main_role }
import ./speaker

table Caption | title: Str      | text: Str {
  keys        | "Hold Space"    | "It sends a traveler along the coast. Scroll as you hold it, to change the size of their ruler."
  touch       | "Hold the map"  | "It sends a traveler along the coast. Slide up or down to change the size of their ruler."
  shared      | "A shared take" | "Someone sent you a take of their walk. Press Replay, below, to hear it."
  one_moment  | "One moment"    | "The replay is waiting for the sound, and will start from the beginning."
  buzz        | "A buzz"        | "Your bends rush by so fast that they are the waveform. Zoom in to slow them down."
  beat        | "A beat"        | "The same bends now pulse the loudness, and smaller copies have taken over the tone."
  tune        | "A tune"        | "Each large bend is a note. Zoom out to speed them into a beat, or in to go deeper."
  deep        | "And so on"     | "Inside each buzz is another tune. Pick a numbered level below, and follow it down."
  straight    | "Silence"       | "A straight coast has no bends to hear. Drag a dot up or down."
  held_back   | "Once more"     | "Your browser starts the sound after the first touch. Lift your finger, and hold again."
  not_loaded  | "No sound"      | "The sound couldn't be loaded. Check the connection, and then walk or replay to try again."
  no_sound    | "No sound"      | "This browser won't let the page make sound, but you can still explore the coast."
}

var has_touch_screen = Window.matches_media("(pointer: coarse)")

live caption = choose_caption()

fn choose_caption() -> Caption {
  if speaker.status == :refused { return :no_sound }
  if journey.mode == :waiting_for_sound { return :one_moment }
  if recorder.is_received and not journey.has_walked { return :shared }
  if speaker.status == :not_loaded { return :not_loaded }
  if journey.drawing.bends.all(bend => bend.y == 0) { return :straight }
  if not journey.is_walking {
    return if @has_touch_screen { :touch } else { :keys }
  }

  if speaker.status == :asleep { return :held_back }
  match main_role(journey.pace.octave(journey.score.first_level)) {
    :too_fast | :tone => :buzz
    :rhythm => :beat
    :melody => :tune
    :too_slow => :deep
  }
}

fn toggle_dive() {
  speaker.wake()
  if journey.is_diving { journey.release(:dive) } else { journey.dive() }
}

pub view Guide() {
  <div class="guide">
    <div class="caption" role="status">
      <h2>{@caption.title}</h2>
      <p>{@caption.text}</p>
    </div>
    <MoveButton class="primary" on.press={toggle_dive()}>
      <Icon name={if journey.is_diving { icons.square } else { icons.play }}/>
      if journey.is_diving { "Stop" } else { "Play it for me" }
    </MoveButton>
  </div>
}
