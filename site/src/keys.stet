// The keys that send the traveler, both on the keyboard and on the screen.
import ./focus
import ./input
import ./journey
import ./roles { Semitones }

const octaves_per_press = 0.5

// The home row is a major scale. Any other letter walks at the lowest pace, as Space does.
table PaceKey | letter: Str | semitones: Semitones {
  first       | "A"         | 0
  second      | "S"         | 2
  third       | "D"         | 4
  fourth      | "F"         | 5
  fifth       | "G"         | 7
  sixth       | "H"         | 9
  seventh     | "J"         | 11
  octave      | "K"         | 12
}

pub fn press(event: KeyEvent) {
  focus.notice_key(event)

  // A Mac doesn't report the keys that are let go while Command is down.
  if event.meta { journey.release_keyboard() }
  if event.ctrl or event.meta or event.alt { return }

  match event.key {
    "ArrowUp" | "+" | "=" => journey.zoom_by(octaves_per_press)
    "ArrowDown" | "-" => journey.zoom_by(-octaves_per_press)
    else => {
      if not is_for_walking(event) { return }
      scale_key = PaceKey.all.first_where(it => event.code == "Key{it.letter}")
      if not event.repeat {
        journey.hold(:keyboard(event.code), scale_key?.semitones else 0)
      }
    }
  }

  event.prevent_default()
}

pub fn lift(event: KeyEvent) {
  journey.release(:keyboard(event.code))

  // Firefox presses the focused button when Space comes up.
  if is_for_walking(event) { event.prevent_default() }
}

fn is_for_walking(event: KeyEvent) -> Bool {
  if event.code == "Space" { not focus.keeps_space() } else { event.code.starts_with("Key") }
}

pub view Keys() {
  <div class="keys" role="group" aria-label="Hold a key to walk">
    for pace_key in PaceKey.all { <Key pace_key={pace_key}/> }
  </div>
}

// Each of these has a real key, so Tab skips them.
view Key(pace_key: PaceKey) {
  <button
    class="plain"
    tabindex="-1"
    aria-pressed={journey.is_walking and journey.pace.semitones == pace_key.semitones}
    on.pointerdown={if event.button == 0 { input.hold(event, pace_key.semitones) }}
    // With this handler, the button still hears of a release after the pointer has slid off it.
    on.pointermove={}
    on.pointerup={input.let_go(event)}
    on.pointercancel={input.let_go(event)}
    on.contextmenu.prevent={}
  >
    {pace_key.letter}
  </button>
}
