import test_tabs { BrowserTab, css, open_tab, wait }
import ./course { Course }
import ./helpers { koch, ramp, take_of }
import ./link
import ./mixdown { file_of }
import ./packing { pack }
import ./page_helpers {
  caption_title, headland_link, hold_for, level_shown, lit_keys, open_page, points_of, preset_shown,
  press_along, readout, record_space, saved_file, short_take_link, start_replay,
}

with test_tabs

const refusal = "That link's take is damaged or cut short, so it wasn't opened."

// The link without its site.
fn copied_link(tab: BrowserTab) -> Text {
  tab.click("Copy a link to this take")
  whole = tab.copied() else panic("nothing was copied")
  expect whole.size <= 8000
  "/#" + (whole.cut('#').1 else panic("the link has no take"))
}

fn melody(tab: BrowserTab) -> List<(F64, F64)> { points_of(tab, ".melody polyline") }

test "a deep take's link opens silent on its first moment, and has the notes that were played" {
  set_time_limit(120s)
  sender = open_page()
  sender.set_frame_rate(1)
  sender.click("Breakers")
  for _ in 0..40 { sender.press("up") }
  hold_for(sender, "space", 10s)
  first_melody = melody(sender)
  record_space(sender, 20s)
  last_melody = melody(sender)
  address = copied_link(sender)
  sender.close()

  tab = open_tab("/", browser: "friend")
  tab.set_frame_rate(1)
  record_space(tab, 7s)
  tab.visit(address)
  wait(2s)
  expect readout(tab) == "Shared take 0:20.0" and lit_keys(tab).is_empty()
  expect level_shown(tab, 13) == "Level 13 melody 22.3 s 4,782,969 segments"
  expect melody(tab) == first_melody and tab.address() == address

  // Taking over a moment before the end, and walking the rest, leads to where the sender stopped.
  tab.click("Replay")
  expect tab.is_visible("Stop replay")
  wait(19s)
  hold_for(tab, "space", 1s)
  expect melody(tab) == last_melody and first_melody != last_melody

  tab.visit("/")
  expect readout(tab) == "Your take 0:07.0"
  tab.visit(address[..address.size - 1])
  expect tab.is_visible(refusal) and readout(tab) == "Your take 0:07.0"
  expect lit_keys(tab).is_empty() and level_shown(tab, 1) == "Level 1 melody 11.3 s 15 segments"
}

// This take starts on Snowflake, and changes its drawing halfway.
fn snowflake_take_link(page: Str = "/") -> Text {
  short_take_link(Course(koch(), 6.0), moves: [(50, :redraw(ramp()))], page: page)
}

test "a link's take can be saved and passed on, and the page makes the same sound as the rules" {
  set_time_limit(120s)
  address = snowflake_take_link()
  tab = open_page(address)
  kept = link.parse_take(address[2..]) else panic("that's a take")
  expect saved_file(tab) == file_of(kept, 48_000)
  expect copied_link(tab) == address and tab.stored_keys(:local).is_empty()
}

test "a link's take is still offered after the visitor draws, until they record their own" {
  tab = open_page(snowflake_take_link())
  if each(false, true) {
    tab.click("Breakers")
    expect tab.address() == "/?coast=120_56_176_-36" and readout(tab) == "Shared take 0:01.0"
  }

  record_space(tab, 500ms)
  expect readout(tab) == "Your take 0:00.5"
  tab.reload()
  expect readout(tab) == "Your take 0:00.5"
}

test "a link that arrives during a replay stops it, and Back returns to the visitor's own take" {
  tab = open_page()
  record_space(tab, 2s)
  start_replay(tab)
  tab.visit(snowflake_take_link())
  wait(200ms)
  expect readout(tab) == "Shared take 0:01.0" and lit_keys(tab).is_empty()
  expect preset_shown(tab) == ["Snowflake"]
  tab.back()
  expect readout(tab) == "Your take 0:02.0" and tab.address() == "/"
  expect preset_shown(tab) == ["Headland"]
}

test "a link that's cut short anywhere is refused" {
  address = snowflake_take_link()
  tab = open_page(address[..each(3, 7, 100)])
  expect tab.is_visible(refusal) and tab.is_disabled("Replay") and tab.is_disabled("Save sound")
}

test "a take that won't fit gets a sentence, and nothing is copied" {
  moves =
    List.filled_by(2000, i => (i, course.Move.redraw(if i % 2 == 0 { ramp() } else { koch() })))
  tab = open_page()
  tab.store(:local, "take", "\"{pack(take_of(Course(koch(), 6.0), moves, 2000))}\"")
  wait(100ms)
  tab.click("Copy a link to this take")
  expect tab.is_visible("This take won't fit in a link, but you can save its sound.")
  expect tab.copied() is none and readout(tab) == "Your take 0:20.0"
}

// Whether the page has just opened `snowflake_take_link`.
fn is_open(tab: BrowserTab) -> Bool {
  preset_shown(tab) == ["Snowflake"]
    and caption_title(tab) == "A shared take"
    and readout(tab) == "Shared take 0:01.0"
}

test "a link that arrives during a recording opens, and the recording is kept" {
  tab = open_page()
  tab.click("Record")
  hold_for(tab, "space", 1s)
  tab.visit(snowflake_take_link())
  wait(200ms)
  expect is_open(tab) and tab.address() == snowflake_take_link()
  tab.visit("/")
  expect readout(tab) == "Your take 0:01.0"
}

test "a take that follows a coast in the address opens, or is refused and leaves that coast" {
  address = snowflake_take_link(page: headland_link)
  tab = open_page(address)
  expect is_open(tab)
  tab.visit(address[..address.size - 20])
  expect tab.is_visible(refusal) and preset_shown(tab) == ["Headland"]
}

type Doing =
  | nothing
  | waiting_for_a_walk
  | recording
  | recording_on_another_link
  | recording_on_this_link
  | showing_a_refusal
  | waiting_for_sound
  | replaying
  | diving
  | dragging
  | saving

fn begin(tab: BrowserTab, doing: Doing, page: Str, address: Str) {
  if doing == :recording_on_another_link {
    tab.visit(short_take_link(Course(ramp(), 6.0), page: page))
  }

  if doing == :recording_on_this_link { tab.visit(address) }
  match doing {
    :nothing => {}
    :waiting_for_a_walk => tab.click("Record")
    :recording | :recording_on_another_link | :recording_on_this_link => {
      tab.click("Record")
      hold_for(tab, "g", 600ms)
    }
    :showing_a_refusal => tab.visit("{page}#take=AQID")
    :waiting_for_sound => {
      tab.reload()
      tab.click("Replay")
      expect readout(tab) == "Waiting for the sound"
    }
    :replaying => start_replay(tab)
    :diving => tab.click("Play it for me")
    :dragging => press_along(tab, [(62, 34), (62, 50)])
    :saving => tab.click("Save sound")
  }
}

test "a take's link either opens or is refused in words, whatever the page was doing" {
  set_time_limit(120s)
  (page, cut) = (each("/", headland_link), each(0, 20))
  whole = snowflake_take_link(page: page)
  address = whole[..whole.size - cut]
  tab = open_page(page)
  tab.set_frame_rate(2)
  record_space(tab, 600ms)
  for doing in Doing.all {
    tab.visit(page)
    begin(tab, doing, page, address)
    tab.visit(address)
    wait(100ms)
    if doing == :dragging { tab.pointer_up() }
    expect (doing, is_open(tab), tab.is_visible(refusal)) == (doing, cut == 0, cut > 0)
    expect tab.address() == address and lit_keys(tab).is_empty()
    if cut > 0 {
      expect preset_shown(tab) == ["Headland"] and readout(tab) == "Your take 0:00.6"
    }
  }
}

test "after a coast, a take is refused however little is left of it, and another fragment isn't" {
  (fragment, is_refused) = each(("t", true), ("take=", true), ("take=%E0%A", true), ("_=_", false))
  tab = open_page("/?coast=120_56_176_-36#{fragment}")
  expect tab.is_visible(refusal) == is_refused and preset_shown(tab) == ["Breakers"]
}

test "a stray fragment is called a damaged take, unless the address has a coast" {
  (page, is_refused) = each(("/", true), (headland_link, false))
  tab = open_page("{page}#top")
  expect tab.is_visible(refusal) == is_refused and preset_shown(tab) == ["Headland"]
}

test "a take opens without a complaint, even if the coast before it is damaged" {
  tab = open_page(snowflake_take_link(page: "/?coast=1_2_3"))
  expect is_open(tab) and not tab.has_text(css("body"), "couldn't be read")
}

test "a refusal stays until it's dismissed" {
  tab = open_page("/#take=AQID")
  tab.click("Breakers")
  wait(1m)
  expect tab.is_visible(refusal)
  tab.click("OK")
  expect not tab.is_visible(refusal)
}
