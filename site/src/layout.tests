import test_tabs { BrowserTab, css, open_blank_tab, wait }
import ./course { Course }
import ./helpers { koch }
import ./page_helpers {
  bends_shown, open_page, readout, record_space, short_take_link, start_replay,
}

with test_tabs

fn open_phone(width: Int, height: Int, address: Str = "/") -> BrowserTab {
  tab = open_blank_tab()
  tab.add_touch_screen()
  tab.resize(width, height)
  tab.visit(address)
  tab.set_frame_rate(5)
  wait(200ms)
  tab
}

// Whether all of it is in the window, and clear of the map.
fn is_in_view(tab: BrowserTab, target: Str, width: Int, height: Int) -> Bool {
  box = tab.bounding_box(target)
  is_inside = box.x >= 0.0
    and box.y >= 0.0
    and box.x + box.width <= F64(width) + 0.5
    and box.y + box.height <= F64(height) + 0.5
  is_inside and (target == css("#map") or not box.overlaps(tab.bounding_box(css("#map"))))
}

fn land_shown(tab: BrowserTab) -> List<Bool> {
  map = tab.bounding_box(css("#map"))
  List.filled_by(36, i => {
    (x, y) = (map.width * F64(i % 6 + 1) / 7.0, map.height * F64(i / 6 + 1) / 7.0)
    tab.color_at(css("#map"), x, y).a >= 153
  })
}

test "at 390 by 844, the whole paper and map are on the first screen, and a drag changes the island" {
  set_time_limit(120s)
  tab = open_phone(390, 844)
  before = land_shown(tab)
  tab.finger_down(css("#paper"), 132.0, -68.0)
  tab.finger_move(css("#paper"), 132.0, 50.0)
  expect bends_shown(tab)[1] == (132, -50) and land_shown(tab) != before
  for target in [css("h1"), css("#map"), css("#paper")] { expect is_in_view(tab, target, 390, 844) }
}

test "on a small phone, or one on its side, the map stays in view beside the paper or the take" {
  set_time_limit(120s)
  (width, height) = each((360, 560), (844, 390), (640, 360))
  tab = open_phone(width, height)
  paper = tab.bounding_box(css("#paper"))
  tab.scroll_by(css("h1"), 0.0, paper.y + paper.height + 4.0 - F64(height))
  for target in [css("#map"), css("#paper")] { expect is_in_view(tab, target, width, height) }
  for button in ["Record", "Play it for me"] {
    tab.focus(button)
    expect is_in_view(tab, button, width, height) and is_in_view(tab, css("#map"), width, height)
  }

  expect not tab.overflows_horizontally(css("html, .deck, .deck button, .sea dl"))
}

test "a take is recorded, replayed, saved and sent by touch, at 360 wide" {
  set_time_limit(120s)
  tab = open_phone(360, 740)
  tab.tap("Record")
  tab.finger_down(css("#map"), 100.0, 100.0)
  wait(1s)
  tab.finger_up()
  tab.tap("Finish")
  tab.tap("Replay")
  wait(400ms)
  expect not tab.overflows_horizontally(css("html, .deck, .deck button, .readout"))
  for button in ["Stop replay", "Save sound", "Copy a link to this take"] { tab.tap(button) }
  wait(500ms)
  expect readout(tab) == "Your take 0:01.0" and tab.downloads().size == 1
  expect tab.copied() is some(address) and address.contains("#take=")
}

test "on a phone, a take's link opens with the map, its caption, Replay and Save sound in view" {
  set_time_limit(120s)
  (width, height) = each((360, 640), (360, 560), (640, 360))
  tab = open_phone(width, height, short_take_link(Course(koch(), 6.0)))
  for target in [css("#map"), css(".caption"), "Replay", "Save sound"] {
    expect is_in_view(tab, target, width, height)
  }
}

test "at 360 by 640, the switch can be tapped, and a sharp's name is whole" {
  set_time_limit(120s)
  tab = open_phone(360, 640)
  tab.tap("Fjords")
  tab.scroll_by("Fjords", 0.0, 200.0)
  tab.tap("In tune")
  expect tab.texts(css("#keynote")) == ["G♯"] and tab.is_checked("In tune")
  for target in [css(".keys"), "In tune", css("#keynote")] {
    expect is_in_view(tab, target, 360, 640)
  }

  expect not tab.overflows_horizontally(css("html, .controls, #keynote"))
}

// A button's icon and words are centered together, so the gap before the icon is on both sides.
test "at 360 wide, Save sound has room on both sides, on a row with the button for a link" {
  tab = open_phone(360, 640)
  (button, icon) = (tab.bounding_box("Save sound"), tab.bounding_box(css(".save svg")))
  expect icon.x - button.x >= 10.0 and tab.bounding_box("Copy a link to this take").y == button.y
  expect not tab.overflows_horizontally(css("html, .deck, .deck button"))
}

test "at 1280 by 800, everything shows without scrolling" {
  tab = open_page()
  tab.click("In tune")
  record_space(tab, 1s)
  start_replay(tab)
  for target in [css("h1"), css(".deck"), css(".ladder"), "In tune", "Copy a link to this coast"] {
    expect is_in_view(tab, target, 1280, 800)
  }

  expect tab.bounding_box(css(".deck")).height < 50.0
  expect tab.bounding_box(css(".controls")).height < 65.0
}
