import ./drawing { Bend, Drawing }
import ./helpers { AnyDrawing, drawing_of, koch }
import ./presets { Preset }
import ./roles { Pace, Zoom, deepest_zoom }
import ./shading { Shading }
import ./traveler { Traveler }

const map_size = Point { x: 400.0, y: 300.0 }

test "the outline of Koch's island has every segment of the level that's just too small to split" {
  survey = Survey(Traveler(koch()), 0.0, 150.0)
  side = survey.sides[0].span.length()
  expect trace_land(survey, map_size, side / 8.0).size == 48
  expect trace_land(survey, map_size, side / 24.0).size == 192
}

test "the traveler is on the line that's drawn, at any zoom" (sample: AnyDrawing, zoom: Zoom) {
  survey = Survey(Traveler(sample.drawing()), zoom, 150.0)
  place = survey.traveler_place()
  points = trace_land(survey, map_size, 8.0)
  expect points.any(point => (point - place).length() < 16.0)
  expect points.size <= 12_000
}

test "a coast that lies on top of itself keeps its detail around the traveler" {
  start = Bend { x: 0, y: 0 }
  folded = AnyDrawing { first: start, second: Bend { x: 254, y: 0 }, others: [start, start] }
  survey = Survey(Traveler(folded.drawing()), 130.0, 150.0)
  place = survey.traveler_place()
  expect trace_land(survey, map_size, 8.0).any(point => (point - place).length() < 16.0)
}

// What the map shows in one frame.
data Frame { traveler: Traveler, zoom: Zoom, survey: Survey, shore: List<Point>, shading: Shading }

fn Frame.new(traveler: Traveler, zoom: Zoom) -> Frame {
  Frame.after(Shading(traveler.drawing), traveler, zoom)
}

fn Frame.after(take shading: Shading, traveler: Traveler, zoom: Zoom) -> Frame {
  survey = Survey(traveler, zoom, 150.0)
  shading.follow(traveler, survey, map_size)
  Frame { traveler, zoom, survey, shore: trace_land(survey, map_size, 12.0), shading }
}

fn Frame.next(self, octaves: F64, seconds: F64) -> Frame {
  var traveler = copy @traveler
  traveler.walk(Pace { in_drawing: traveler.drawing.segment_count(), zoom: @zoom }, seconds)
  Frame.after(@shading, traveler, (@zoom + octaves).clamp(0.0, deepest_zoom))
}

fn Frame.is_land(self, place: Point) -> Bool {
  var is_inside = false
  for i, from in @shore {
    to = @shore[(i + 1) % @shore.size]
    if (from.x > place.x) == (to.x > place.x) { continue }
    height = from.y + (to.y - from.y) * (place.x - from.x) / (to.x - from.x)
    if height > place.y { is_inside = not is_inside }
  }

  is_inside != @shading.is_inside_out
}

// Where this frame has the segment that some traveler is on, at one level.
fn Frame.segment_of(self, traveler: Traveler, level: Int) -> Segment {
  var segment = @survey.sides[(traveler.side - @traveler.side + 1).floor_mod(3)]
  for finer in @survey.level + 1..=level {
    segment = segment.split(@survey.corners)[traveler.segment(finer)]
  }

  segment
}

const spots = List.filled_by(48, i => Point { x: F64(i % 8) - 3.49, y: F64(i / 8) - 2.49 } * 50.0)

fn is_on_map(place: Point) -> Bool {
  place.x.abs() < map_size.x / 2.0 and place.y.abs() < map_size.y / 2.0
}

// The share of the places that both frames show whose color has changed.
fn share_recolored(before: Frame, after: Frame) -> F64 {
  level = max(before.survey.level, after.survey.level)
  (from, to) = (before.segment_of(after.traveler, level), after.segment_of(after.traveler, level))
  pairs = spots.map(spot => (spot, to.place((spot - from.start) / from.span)))
    + spots.map(spot => (from.place((spot - to.start) / to.span), spot))
  kept = pairs.filter(((spot, moved)) => is_on_map(spot) and is_on_map(moved))
  recolored = kept.count(((spot, moved)) => before.is_land(spot) != after.is_land(moved))
  F64(recolored) / F64(max(kept.size, 1))
}

test "a preset keeps its colors through 300 presses of Up and 300 of Down, walking or not" {
  var frame = Frame(Traveler(Preset.all[each(0..Preset.all.size)].drawing()), 10.5)
  seconds = each(0.0, 0.3)
  for press in 0..600 {
    next = frame.next(if press < 300 { 0.5 } else { -0.5 }, seconds)
    expect share_recolored(frame, next) < 0.15
    expect 0 < spots.count(spot => next.is_land(spot)) < spots.size
    frame = next
  }

  expect frame.is_land(Point {}) and not frame.is_land(map_size / 2.0)
}

// Whether the map was too crowded to trace, so that a shortcut runs right across it.
fn Frame.is_cut_across(self) -> Bool {
  for i, from in @shore {
    span = @shore[(i + 1) % @shore.size] - from
    if span.length() < map_size.y { continue }
    if is_on_map(from + span * (-(from / span).x).clamp(0.0, 1.0)) { return true }
  }

  false
}

// The frames that twelve presses of Up and twelve of Down show, with a walk after each.
fn dip(drawing: Drawing, zoom: Zoom, seconds: F64) -> List<Frame> {
  var frames: List<Frame> = [Frame(Traveler(drawing), zoom)]
  for press in 0..24 {
    frames.push(frames[press].next(if press < 12 { 0.5 } else { -0.5 }, seconds))
  }

  frames
}

// A tangled coast has new bends all over the map at each step, and those recolor much of it.
test "no zoom or walk makes any drawing's land and sea trade colors" (
  sample: AnyDrawing,
  zoom: Zoom,
  hundredths: u8,
) {
  frames = dip(sample.drawing(), zoom, F64(hundredths) / 100.0)
  for i in 1..frames.size {
    // There the shore itself jumps about, as README.md says.
    if frames[i - 1].is_cut_across() or frames[i].is_cut_across() { continue }
    expect share_recolored(frames[i - 1], frames[i]) < 0.75
  }
}

test "a straight coast that's folded on top of itself keeps its colors" {
  frames = dip(drawing_of([(170, 0), (130, 0)]), 30.0 + 6.0 * F64(each(0..10)), 0.0)
  for i in 1..frames.size { expect share_recolored(frames[i - 1], frames[i]) < 0.15 }
}

test "a strand of shore that comes into view beside the traveler doesn't recolor all the rest" {
  frames = dip(drawing_of([(21, 0), (43, 0), (64, 0), (233, 1), (107, 0), (278, 1)]), 881.0, 0.0)
  for i in 1..frames.size { expect share_recolored(frames[i - 1], frames[i]) < 0.15 }
}

test "a preset that's chosen in a deep zoom is an island when the zoom comes back" (
  first: AnyDrawing,
  preset: Preset,
  zoom: Zoom,
) {
  var frame = Frame(Traveler(first.drawing()), zoom)
  frame.traveler.move_to(preset.drawing())
  while frame.zoom > 0.0 { frame = frame.next(-1.0 - frame.zoom / 4.0, 1.0) }
  expect frame.is_land(Point {}) and not frame.is_land(map_size / 2.0)
}
