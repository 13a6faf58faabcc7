// Keeps the drawing in the page's address, so that it survives a reload and can be sent to a
// friend.
import browser
import router
import widgets/toasts
import ./journey
import ./link

task follow_address {
  if router.query("coast") is some(text) { open(text) }

  var saved = copy journey.drawing
  loop {
    await until journey.drawing != saved

    // Browsers limit how often the address can change, and a drag changes the drawing at each
    // frame.
    await sleep(400ms)
    saved = journey.drawing
    save()
  }
}

fn open(text: Str) {
  match link.parse(text) {
    some(drawing) => journey.start_on(drawing)
    none => toasts.show("That link's coast couldn't be read, so here's another.", kind: :warning)
  }
}

fn save() { router.replace("?coast={link.write(journey.drawing)}") }

pub action copy_link() {
  skip if running

  save()
  if await Clipboard.write(window.location.href) {
    toasts.show("Copied a link to this coast.", kind: :success)
  } else {
    toasts.show("The link couldn't be copied, but it's in the address bar.", kind: :warning)
  }
}
