// The coast around the traveler, laid out for the map. Places are in pixels from the map's middle.
//
// It's worked out from the traveler outward, and not from the island inward, so it's as precise at
// the deepest zoom as at the first.
import ./coast { Segment, side_count, triangle_around, whole_level }
import ./point { Point }
import ./roles { Level, Pace, Zoom }
import ./traveler { Traveler }

// A segment that's this many times the traveler's own is large enough to stand in for a side of the
// island, and small enough that its parts don't get lost in rounding.
const largest_ratio = 1e10

// More segments than this can't be made out, and would slow the map down.
const most_segments = 700

pub type Survey {
  pub readonly corners: List<Point>,
  pub readonly sides: List<Segment>,
  // The level that `sides` belong to, which is 0 if they're the island's own.
  pub readonly level: Int,
}
  claim @sides.size == side_count

// Frames the coast so that the stretch around the traveler fits in a circle of this radius.
pub fn Survey.new(traveler: Traveler, zoom: Zoom, radius: F64) -> Survey {
  var survey = unframed(traveler, Pace { in_drawing: traveler.drawing.segment_count(), zoom })

  // Up to a zoom of 10.5 the whole island shows, and grows. Then the map closes in on the traveler.
  fill = 0.5 + 0.028 * min(zoom, 10.5)
  (middle, extent) = survey.bounds(seconds: 32.0 / (1.0 + (zoom - 10.5).clamp(0.0, 3.5)))
  survey.look_at(middle, scale: radius * fill / extent)

  // One very long segment can carry the traveler out of that frame, so then it's pulled along.
  place = survey.traveler_place()
  overshoot = place.length() - 0.95 * radius
  if overshoot > 0.0 { survey.look_at(place * (overshoot / place.length())) }
  survey
}

fn Survey.look_at(edit self, middle: Point, scale: F64 = 1.0) {
  for edit side in @sides {
    side.start = (side.start - middle) * scale
    side.span = side.span * scale
  }
}

fn unframed(traveler: Traveler, pace: Pace) -> Survey {
  (corners, spans) = (traveler.drawing.corners(), traveler.drawing.spans())
  first = pace.level_at(0.0)
  lasts = 1.0 / pace.octave(first).exp2()
  span = heading(traveler, first)
  var side = Segment { start: Point {}, span, begins: -traveler.phase(first) * lasts, lasts }
  var level = first - 1
  while level > 0 and max(side.span.length(), side.lasts / lasts) < largest_ratio {
    index = traveler.segment(level)
    side.span = side.span / spans[index]
    side.start = side.start - side.span * corners[index]
    side.begins -= side.lasts * F64(index)
    side.lasts *= F64(spans.size)
    level -= 1
  }

  Survey { corners, sides: triangle_around(side), level }
}

// The direction of the traveler's copy of the drawing at this level, which keeps north at the top.
fn heading(traveler: Traveler, level: Level) -> Point {
  turns = traveler.drawing.spans().map(span => span / span.length())
  var direction = whole_level(traveler.drawing, 0)[traveler.side].span
  for coarser in 1..level { direction = direction * turns[traveler.segment(coarser)] }
  direction
}

// The middle and the extent of the coast within some seconds' walk. Both are weighted averages, so
// they drift smoothly as the traveler moves, where a bounding box would jerk.
fn Survey.bounds(self, seconds: F64) -> (Point, F64) {
  var segments = copy @sides
  while segments.size < 150 { segments = @split_within(segments, seconds) }

  weighted = segments.map(segment => {
    distance = min(@seconds_ahead(segment).abs() / seconds, 1.0)
    (segment.place(Point { x: 0.5 }), (1.0 - distance.powi(4)).powi(2))
  })

  total = weighted.sum(((_, weight)) => weight)
  var middle = Point {}
  for (place, weight) in weighted { middle = middle + place * (weight / total) }
  spread = weighted.sum(((place, weight)) => (place - middle).length().powi(8) * weight / total)
  (middle, spread.pow(1.0 / 8.0))
}

// How long a walk it is to the middle of a segment, by the shorter way round the island. It's
// negative for one that's behind.
pub fn Survey.seconds_ahead(self, segment: Segment) -> F64 {
  lap = F64(side_count) * @sides[0].lasts
  ahead = segment.begins + segment.lasts / 2.0
  ahead - lap * (ahead / lap).round()
}

fn Survey.split_within(self, segments: [Segment], seconds: F64) -> List<Segment> {
  proved require segments.size <= most_segments

  parts = segments.flat_map(segment => segment.split(@corners))
  parts.filter(part => @seconds_ahead(part).abs() - part.lasts / 2.0 <= seconds)
}

// The segments of one level that are within some seconds' walk, either way. It's empty if there
// are too many to make out.
pub fn Survey.nearby(self, level: Level, seconds: F64) -> List<Segment> {
  var segments = copy @sides
  for _ in @level..level {
    segments = @split_within(segments, seconds)
    if segments.size > most_segments { return [] }
  }

  segments
}

// Where the traveler is, to within a pixel.
pub fn Survey.traveler_place(self) -> Point {
  var segment = @sides[1]
  while segment.span.length() > 0.5 {
    parts = segment.split(@corners)
    segment = parts[parts[1..].count(part => part.begins <= 0.0)]
  }

  segment.start
}
