// While one finger is walking, most browsers make no click of another's tap. So the controls that
// are used during a walk listen for that finger themselves, by one of two rules:
// - The switch changes as the finger lands, if there's a walk and any other finger is down.
// - A button is pressed as the finger lifts, unless it has slid away, if a pointer was holding the
//   walk when it landed or is when it lifts.
import browser
import ./input
import ./journey
import ./point { Point }

// A finger that lifts further than this many pixels from where it landed has slid, and not tapped.
const longest_tap = 16.0

pub fn listen_on_switch(label: HTMLElement) {
  label.on_touchstart(event => if journey.is_held and event.touches.size > 1 {
    event.prevent_default()
    input.flip_switch(event.time_stamp)
  })
}

// `on.press` is given the time of the click or the tap, and its moves count from then.
pub view TapButton(children: view(), on.press: F64, disabled: Bool = false, ...button) {
  // The latest finger to touch it, where that landed, and whether another was walking meanwhile.
  var finger: Int? = none
  var landed = Point {}
  var is_second = false

  fn press(event: PointerEvent) { input.timed(event, it => on.press(it.time_stamp)) }

  fn land(event: PointerEvent) {
    if not event.touch { return }
    (@finger, @landed, @is_second) = (event.id, place_of(event), journey.is_held_by_pointer)
  }

  fn lift(event: PointerEvent) {
    if @finger != event.id { return }
    @is_second = @is_second or journey.is_held_by_pointer
    if @is_second and not disabled and (place_of(event) - @landed).length() <= longest_tap {
      press(event)
    }
  }

  // The browser mustn't make a pinch of a second finger, or a click that would press this twice.
  fn keep_from_browser(button: HTMLElement) {
    button.on_touchstart(event => if @is_second { event.prevent_default() })
    button.on_touchend(event => if @is_second { event.prevent_default() })
  }

  <button
    ...
    disabled={disabled}
    on.mount={keep_from_browser(element)}
    on.pointerdown={land(event)}
    on.pointerup={lift(event)}
    on.click={press(event)}
  >
    children()
  </button>
}

fn place_of(event: PointerEvent) -> Point { Point { x: event.client_x, y: event.client_y } }
