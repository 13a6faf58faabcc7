// Opens the links to coasts and takes, and copies them.
import browser
import router
import widgets/toasts
import ./address
import ./journey
import ./link
import ./recorder
import ./takes { Take }

const refusal = "That link's take is damaged or cut short, so it wasn't opened."

// This outlasts the link's take, so that the page isn't laid out anew when the visitor records.
pub var opened_take = false

// A take's link can arrive without a reload, as can the way back from it. It may even be the
// address that's there already, and then the router has no change to report.
var arrivals = 0

task count_arrivals {
  loop {
    await Window.wait_for(["popstate"])
    @arrivals += 1
  }
}

task open_address {
  restart on @arrivals

  // Nothing that opening an address sets off can put another in its place.
  claim never uses router.replace except [open]

  (coast, fragment) = (router.query("coast"), router.fragment())
  received = link.parse_take(fragment)
  open(coast, received)

  await next_draw()
  if received is not none {
    // On a phone, Replay may be off the screen.
    Window.scroll_into_view("deck")
  } else if link.is_meant_as_take(fragment, coast) {
    // A toast with a button goes when this task does, so it can't be taken for the next link's.
    _ = await toasts.show_with_button(refusal, "OK", kind: :warning, duration: 0s)
  }
}

// A take has its own drawing, so the coast only counts if there's none.
fn open(coast: Str?, received: Take?) {
  claim router.replace never called

  recorder.stop_everything(keeps_address: true)
  recorder.offer(received)
  @opened_take = received is not none
  match received {
    some(sent) => journey.start_at(sent.first_moment())
    none => open_coast(coast)
  }

  address.mark_opened()
}

fn open_coast(coast: Str?) {
  journey.start_on(journey.first_drawing)
  match link.parse(coast else return) {
    some(drawing) => journey.start_on(drawing)
    none => toasts.show("That link's coast couldn't be read, so here's another.", kind: :warning)
  }
}

pub action copy_link() {
  skip if running

  // The address keeps the player's own drawing while a replay shows another.
  address.write_drawing()
  is_in_address = journey.drawing == journey.own_drawing
  if await Clipboard.write("{page_address()}?coast={link.write(journey.drawing)}") {
    toasts.show("Copied a link to this coast.", kind: :success)
  } else if is_in_address {
    toasts.show("The link couldn't be copied, but it's in the address bar.", kind: :warning)
  } else {
    toasts.show("The link couldn't be copied.", kind: :warning)
  }
}

pub action copy_take_link(chosen: Take) {
  skip if running

  take_link = link.to_take(page_address(), chosen) else return toasts.show(
    "This take won't fit in a link, but you can save its sound.",
    kind: :warning,
  )

  if await Clipboard.write(take_link) {
    toasts.show("Copied a link to this take.", kind: :success)
  } else {
    toasts.show("The link couldn't be copied.", kind: :warning)
  }
}

fn page_address() -> Text { window.origin + window.location.pathname }
