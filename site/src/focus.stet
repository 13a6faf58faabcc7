// Which keys the focused control keeps for itself. Someone who has tabbed to a control expects its
// keys to work it. Someone who has clicked it expects them to go on walking and zooming.
import browser

// Tab gives a control both, but the page takes them back at different times.
data Kept { space: Bool, arrows: Bool }

var kept = Kept { space: false, arrows: true }

// Any press of a pointer does this, and so does Record.
pub fn take_back_space() { @kept.space = false }

// Only a pointer on the paper or the volume does this, since nothing else uses the arrows.
pub fn take_back_arrows() { @kept.arrows = false }

pub fn notice_key(event: KeyEvent) {
  if event.key != "Tab" { return }

  // In Safari, it takes Option and Tab to reach a button, so any Tab counts for Space. But one that
  // changes windows or tabs leaves the focus on the dot that was clicked, so the arrows stay ours.
  is_plain = not (event.ctrl or event.meta or event.alt)
  @kept = Kept { space: true, arrows: @kept.arrows or is_plain }
}

// Only a button or the switch has a use for Space.
pub fn keeps_space() -> Bool {
  @kept.space and document.query_selector("button:focus, [role=switch]:focus") is not none
}

pub fn keeps_arrows() -> Bool { @kept.arrows }
