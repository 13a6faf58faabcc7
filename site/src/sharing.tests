import test_tabs { wait }
import ./page_helpers { bends_shown, draw_along, open_page }

with test_tabs

test "a drawing survives a reload" {
  tab = open_page()
  tab.click("Breakers")
  wait(500ms)
  tab.reload()
  expect bends_shown(tab) == [(120, 56), (176, -36)]
}

test "a link that's copied straight after a change has that change" {
  tab = open_page("/?coast=100_50_200_-50")
  tab.press_in("Bend 1", "up")
  tab.click("Copy a link to this coast")
  expect tab.copied() is some(address) and address.ends_with("/?coast=100_55_200_-50")
}

test "a damaged link says so, and opens the usual coast" {
  tab = open_page("/?coast=100_50_200")
  expect tab.is_visible("That link's coast couldn't be read, so here's another.")
  expect bends_shown(tab).size == 4
}

test "a sketch survives a reload that comes straight after it" {
  tab = open_page()
  draw_along(tab, [(0, 0), (100, 60), (200, -40), (300, 0)])
  tab.reload()
  expect bends_shown(tab) == [(100, 60), (200, -40)]
}
