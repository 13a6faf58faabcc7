// Keeps the drawing in the page's address, so that it survives a reload and can be sent to a
// friend, and opens and copies the links to takes.
import browser
import router
import widgets/toasts
import ./desk
import ./journey
import ./link
import ./recorder
import ./takes { Take }

// Safari lets the address change 100 times in 30 seconds, which a held arrow key would pass. So
// only this many changes in a row are saved at once, and one more is allowed after each interval.
const longest_burst = 20
const save_interval = 400ms

const refusal = "That link's take is damaged or cut short, so it wasn't opened."

// The drawing that the address stands for.
var addressed = journey.first_drawing

// This outlasts the link's take, so that the page isn't laid out anew when the visitor records.
pub var opened_take = false

// A take's link can arrive without a reload, as can the way back from it. It may even be the
// address that's there already, and then the router has no change to report.
var arrivals = 0

task count_arrivals {
  loop {
    await Window.wait_for(["popstate"])
    @arrivals += 1
  }
}

task open_address {
  restart on @arrivals

  // Nothing that opening an address sets off can put another in its place.
  claim never uses router.replace

  recorder.keep_recording()
  journey.stop_replay()
  desk.cancel()
  (coast, fragment) = (router.query("coast"), router.fragment())
  received = link.parse_take(fragment)
  recorder.offer(received)
  match received {
    some(sent) => journey.start_at(sent.first_moment())
    none => open_coast(coast)
  }

  @addressed = journey.own_drawing
  @opened_take = recorder.is_received

  // On a phone, Replay may be off the screen.
  await next_draw()
  if recorder.is_received {
    Window.scroll_into_view("deck")
  } else if not fragment.is_empty() and (coast is none or link.is_meant_as_take(fragment)) {
    // A toast with a button goes when this task does, so it can't be taken for the next link's.
    _ = await toasts.show_with_button(refusal, "OK", kind: :warning, duration: 0s)
  }
}

task follow_drawing {
  var rested_at = Clock.monotonic()
  loop {
    await until journey.own_drawing != @addressed and desk.gesture is none
    save()

    now = Clock.monotonic()
    rested_at = max(rested_at, now) + save_interval
    excess = rested_at - now - save_interval * longest_burst
    if excess > 0s { await sleep(excess) }
  }
}

fn open_coast(coast: Str?) {
  journey.start_on(journey.first_drawing)
  match link.parse(coast else return) {
    some(drawing) => journey.start_on(drawing)
    none => toasts.show("That link's coast couldn't be read, so here's another.", kind: :warning)
  }
}

fn save() {
  @addressed = journey.own_drawing
  router.replace("?coast={link.write(@addressed)}")
}

// After this, a reload brings back the player's own take and not a link's.
pub fn drop_take_link() {
  if not router.fragment().is_empty() { save() }
}

pub action copy_link() {
  skip if running

  // The address keeps the player's own drawing while a replay shows another.
  save()
  is_in_address = journey.drawing == journey.own_drawing
  if await Clipboard.write("{page_address()}?coast={link.write(journey.drawing)}") {
    toasts.show("Copied a link to this coast.", kind: :success)
  } else if is_in_address {
    toasts.show("The link couldn't be copied, but it's in the address bar.", kind: :warning)
  } else {
    toasts.show("The link couldn't be copied.", kind: :warning)
  }
}

pub action copy_take_link(chosen: Take) {
  skip if running

  address = link.to_take(page_address(), chosen) else return toasts.show(
    "This take won't fit in a link, but you can save its sound.",
    kind: :warning,
  )

  if await Clipboard.write(address) {
    toasts.show("Copied a link to this take.", kind: :success)
  } else {
    toasts.show("The link couldn't be copied.", kind: :warning)
  }
}

fn page_address() -> Text { window.origin + window.location.pathname }
