// Turns the player's events into moves. A slow frame holds up the page's handlers, so all that's
// done through here counts from when its event happened.
//
// Whatever else reaches the journey counts from when the page hears of it. That's so for a timer,
// a link and leaving the window, and for three handlers:
// - Replay's, since a replay that counted from a late click would skip its start.
// - Escape's, which is given the browser's own event. A page test doesn't simulate that one's time.
// - The paper's for a drag that the browser cancels, which is no move of the player's.
import ./journey { as_of }
import ./roles { Semitones }

pub fn hold(event: PointerEvent, raised_by: Semitones) {
  as_of(event.time_stamp, () => journey.hold(:pointer(event.id), raised_by))
}

pub fn let_go(event: PointerEvent) {
  as_of(event.time_stamp, () => journey.release(:pointer(event.id)))
}

pub fn zoom(event: PointerEvent, octaves: F64) {
  as_of(event.time_stamp, () => journey.zoom_by(octaves))
}

// A click, a key and a touch can all do this, so it's given just the time.
pub fn flip_switch(time_stamp: F64) {
  as_of(time_stamp, () => journey.tune(not journey.is_in_tune))
}

// These two are for a handler that can make many kinds of move.
pub fn timed(event: PointerEvent, handle: fn(PointerEvent)) {
  as_of(event.time_stamp, () => handle(event))
}

pub fn timed_key(event: KeyEvent, handle: fn(KeyEvent)) {
  as_of(event.time_stamp, () => handle(event))
}

// A button that makes a move.
pub view MoveButton(children: view(), on.press, ...button) {
  <button ... on.click={as_of(event.time_stamp, () => on.press())}>children()</button>
}
