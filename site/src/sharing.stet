// Keeps the drawing in the page's address, so that it survives a reload and can be sent to a
// friend.
import browser
import router
import widgets/toasts
import ./desk
import ./journey
import ./link

// Safari lets the address change 100 times in 30 seconds, which a held arrow key would pass. So
// only this many changes in a row are saved at once, and one more is allowed after each interval.
const longest_burst = 20
const save_interval = 400ms

task follow_address {
  if router.query("coast") is some(text) { open(text) }

  var saved = copy journey.own_drawing, rested_at = Clock.monotonic()
  loop {
    await until journey.own_drawing != saved and desk.gesture is none
    saved = journey.own_drawing
    save()

    now = Clock.monotonic()
    rested_at = max(rested_at, now) + save_interval
    excess = rested_at - now - save_interval * longest_burst
    if excess > 0s { await sleep(excess) }
  }
}

fn open(text: Str) {
  match link.parse(text) {
    some(drawing) => journey.start_on(drawing)
    none => toasts.show("That link's coast couldn't be read, so here's another.", kind: :warning)
  }
}

fn save() { router.replace("?coast={link.write(journey.own_drawing)}") }

pub action copy_link() {
  skip if running

  // The address keeps the player's own drawing while a replay shows another.
  save()
  is_in_address = journey.drawing == journey.own_drawing
  if await Clipboard.write("{page_address()}?coast={link.write(journey.drawing)}") {
    toasts.show("Copied a link to this coast.", kind: :success)
  } else if is_in_address {
    toasts.show("The link couldn't be copied, but it's in the address bar.", kind: :warning)
  } else {
    toasts.show("The link couldn't be copied.", kind: :warning)
  }
}

fn page_address() -> Text { window.origin + window.location.pathname }
