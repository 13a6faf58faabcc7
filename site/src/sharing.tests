import test_tabs { BrowserTab, wait }
import ./page_helpers { bends_shown, draw_along, open_page }

with test_tabs

test "a drawing survives a reload" {
  tab = open_page()
  tab.click("Breakers")
  wait(500ms)
  tab.reload()
  expect bends_shown(tab) == [(120, 56), (176, -36)]
}

test "a link that's copied straight after a change has that change" {
  tab = open_page("/?coast=100_50_200_-50")
  tab.press_in("Bend 1", "up")
  tab.click("Copy a link to this coast")
  expect tab.copied() is some(address) and address.ends_with("/?coast=100_55_200_-50")
}

test "a damaged link says so, and opens the usual coast" {
  tab = open_page("/?coast=100_50_200")
  expect tab.is_visible("That link's coast couldn't be read, so here's another.")
  expect bends_shown(tab).size == 4
}

test "a sketch survives a reload that comes straight after it" {
  tab = open_page()
  draw_along(tab, [(0, 0), (100, 60), (200, -40), (300, 0)])
  tab.reload()
  expect bends_shown(tab) == [(100, 60), (200, -40)]
}

type Change = sketch | drag | tap | nudge | remove | add | preset | undo | redo

fn make(tab: BrowserTab, change: Change) {
  match change {
    :sketch => draw_along(tab, [(0, -90), (100, -30), (200, -100), (300, -90)])
    :drag => draw_along(tab, [bends_shown(tab)[0], (90, 0), (80, -30)])
    :tap => draw_along(tab, [(270, 30)])
    :nudge => {
      tab.press_in("Bend 2", "shift+tab")
      tab.press("up")
    }
    :remove => tab.press_in("Bend 2", "delete")
    :add => tab.click("Add a bend")
    :preset => tab.click("Snowflake")
    :undo => tab.press("ctrl+z")
    :redo => tab.press("ctrl+shift+z")
  }
}

fn is_saved(tab: BrowserTab) -> Bool {
  tab.address() == "/?coast=" + bends_shown(tab).map(((x, y)) => "{x}_{y}").join("_")
}

test "every kind of change is in the address at once, even straight after another" {
  set_time_limit(120s)
  tab = open_page()
  for change in Change.all[..] + Change.all[..] {
    before = bends_shown(tab)
    make(tab, change)
    expect bends_shown(tab) != before and is_saved(tab)
  }
}

test "held arrow keys stay under Safari's limit of 100 addresses in 30 seconds" {
  set_time_limit(120s)
  tab = open_page()
  tab.focus("Bend 1")
  var address = tab.address(), changes = 0
  for step in 0..150 {
    tab.press(if step / 5 % 2 == 0 { "down" } else { "up" })
    wait(200ms)
    if tab.address() != address { changes += 1 }
    address = tab.address()
  }

  wait(400ms)
  expect changes < 100 and is_saved(tab)
}
