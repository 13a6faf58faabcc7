// The first drawing's corners are 30, 64, 98, 44 and 0 above its lowest.
import test_tabs { BrowserTab, css, wait }
import ./page_helpers { level_circle, open_page, points_of, settle }

with test_tabs

fn graph(tab: BrowserTab, role: Role) -> List<F64> {
  points_of(tab, ".band.{role.name} polyline").map(((_, y)) => 100.0 - y)
}

fn is_flat(heights: [F64]) -> Bool { heights.min() == heights.max() }

test "the melody's graph shows the drawing's corners as the notes to come" {
  tab = open_page()
  tab.click(level_circle(2))

  // A note lasts for 11.3 samples, and the present is sample 50.
  melody = graph(tab, :melody)
  notes = [54, 65, 77, 88, 99].map(x => (melody[x] * 0.32 - 12.0).round())
  expect notes == [0.0, 4.0, 9.0, 2.0, -5.0]
}

test "the graphs move by the time that a key is held, and stop when it's let go" {
  tab = open_page()
  before = graph(tab, :melody)
  tab.key_down("space")
  wait(2s)
  tab.key_up("space")
  wait(1s)

  // Two seconds is 50 samples.
  after = graph(tab, :melody)
  expect after[..150] == before[50..200]
  expect after != before
}

test "at Beat the melody is flat, and the rhythm strikes hardest at the third corner" {
  tab = open_page()
  tab.click("Beat")
  settle()
  rhythm = graph(tab, :rhythm)
  expect is_flat(graph(tab, :melody))
  expect rhythm[166] < rhythm[53] < rhythm[138] < rhythm[81] < rhythm[110]
}

test "at Buzz only the tone moves, and its wave has the shape of the drawing" {
  tab = open_page()
  tab.click("Buzz")
  settle()
  expect is_flat(graph(tab, :melody)) and is_flat(graph(tab, :rhythm))

  // A cycle is 100 samples, so there's a corner at every twentieth.
  tone = graph(tab, :tone)
  for i, height in [30.0, 64.0, 98.0, 44.0, 0.0] {
    expect (98.0 * (tone[20 * i] - tone[80]) / (tone[40] - tone[80])).is_near(height, 2.0)
  }
}
