// Keeps the player's drawing in the page's address, so that it survives a reload. Nothing else
// changes the address.
import router
import ./desk
import ./journey
import ./link

// Safari lets the address change 100 times in 30 seconds, which a held arrow key would pass. So
// only this many changes in a row are written at once, and one more is allowed after each interval.
const longest_burst = 20
const write_interval = 400ms

// The drawing that the address stands for.
var addressed = journey.first_drawing

// The address that's just been opened stands for the drawing that it led to, until that changes.
pub fn mark_opened() { @addressed = journey.own_drawing }

pub fn write_drawing() {
  @addressed = journey.own_drawing
  router.replace("?coast={link.write(@addressed)}")
}

// After this, a reload brings back the player's own take and not a link's.
pub fn drop_take_link() {
  if not router.fragment().is_empty() { write_drawing() }
}

task follow_drawing {
  var rested_at = Clock.monotonic()
  loop {
    await until journey.own_drawing != @addressed and desk.gesture is none
    write_drawing()

    now = Clock.monotonic()
    rested_at = max(rested_at, now) + write_interval
    excess = rested_at - now - write_interval * longest_burst
    if excess > 0s { await sleep(excess) }
  }
}
