import browser
import site
import widgets/shortcuts
import widgets/toasts
import widgets/tooltips
import ./deck { Deck }
import ./desk
import ./focus
import ./guide { Guide }
import ./input
import ./journey
import ./keys { Keys }
import ./ladder { Ladder }
import ./map { CoastMap }
import ./panel { Panel }
import ./recorder
import ./ruler { Measurements, ZoomButtons }
import ./sharing
import ./speaker
import ./tuner { TuneSwitch }
import ./volume { VolumeSlider }

const config = site.Config { base: "./" }

// Nothing but the end of a recording can change the take that the browser keeps.
claim never uses Storage.set except [recorder.finish]

type Shortcut = undo | redo

const commands = [
  shortcuts.Command { id: Shortcut.undo, label: "Undo", keys: "mod+z" },
  shortcuts.Command { id: Shortcut.redo, label: "Redo", keys: "mod+shift+z" },
]

var listener = shortcuts.Listener()

fn press_key(event: KeyEvent) {
  match @listener.press(event, commands) {
    some(:undo) => desk.undo_change()
    some(:redo) => desk.redo_change()
    none => keys.press(event)
  }

  if journey.is_held and not event.repeat { speaker.wake() }
}

// A tip that's showing keeps Escape from the page's handlers, so this hears it on its way there.
fn listen_for_escape() {
  window.on_keydown(
    event => if event.key == "Escape" {
      event.prevent_default()
      recorder.stop_everything()
    },
    capture: true,
  )
}

view Page() {
  <main
    class="dark"
    class.shared={sharing.opened_take}
    on.mount={listen_for_escape()}
    on.keydown={input.timed_key(event, press_key)}
    on.keyup={input.timed_key(event, keys.lift)}
    on.pointerdown={
      speaker.wake_on_press(event.touch)
      focus.take_back_space()
    }
    on.pointerup={speaker.wake()}
    // While someone is playing, the wheel zooms wherever the pointer happens to be.
    on.wheel={if journey.is_held { map.zoom_by_wheel(event) }}
  >
    <header>
      <h1>"Zoom Along the Coast"</h1>
      <p>"One shape, heard at every scale: as a melody, a rhythm and a tone."</p>
    </header>
    <div class="sea"><CoastMap/><Measurements/></div>
    <Guide/>
    <div class="controls"><Keys/><TuneSwitch/><ZoomButtons/><VolumeSlider/></div>
    <Deck/>
    <Ladder/>
    <Panel/>
    <toasts.ToastList/>
    <tooltips.Tooltips/>
  </main>
}
