// The line that the map draws. Segments are only split where they show, and until they're too small
// to see, so a frame costs about the same at any zoom.
import ./coast { Segment }
import ./point { Point }
import ./survey { Survey }

// A coast that doubles back on itself can crowd any number of segments onto the map.
const most_points = 12_000

// A canvas has less precision than we do, so points that are far off the map are pulled in to this.
const farthest = 20_000.0

// At each level, this many segments on either side of the traveler keep their detail in a crowd.
const nearby_count = 16.0

data Tracer {
  survey: read Survey,
  bulge: F64,
  half_size: Point,
  near_grain: F64,
  far_grain: F64,
  points: List<Point> = [],
}

// The land as a polygon, for a map of this size. `grain` is the smallest detail wanted, in pixels.
pub fn trace_land(survey: Survey, size: Point, grain: F64) -> List<Point> {
  var tracer = Tracer {
    survey,
    bulge: bulge(survey.corners),
    half_size: size / 2.0,
    near_grain: grain,
    far_grain: grain,
  }

  loop {
    for side in survey.sides { tracer.follow(side) }
    if tracer.points.size <= most_points { return tracer.points }
    tracer.points.clear()

    // This grows faster each time, since a coast that lies on top of itself has millions of layers.
    tracer.far_grain *= 1.5 * tracer.far_grain / grain
  }
}

// How far a segment's coast can get from its middle, in lengths of that segment. A circle of this
// radius contains the same circle of each copy, and so of every copy of a copy.
pub fn bulge(corners: [Point]) -> F64 {
  var radius = 0.5
  for index in 1..corners.size {
    (from, to) = (corners[index - 1], corners[index])
    offset = ((from + to) / 2.0 - Point { x: 0.5 }).length()
    radius = max(radius, offset / (1.0 - (to - from).length()))
  }

  radius
}

fn Tracer.follow(edit self, segment: Segment) {
  if @points.size > most_points { return }
  is_near = @survey.seconds_ahead(segment).abs() <= nearby_count * segment.lasts
  grain = if is_near { @near_grain } else { @far_grain }
  length = segment.span.length()
  if length <= grain or @distance_off_map(segment.place(Point { x: 0.5 })) > length * @bulge {
    @points.push(segment.start / max(segment.start.length() / farthest, 1.0))
    return
  }

  // New bends grow out of a straight segment as the map closes in, so that they don't pop up.
  growth = min(length / grain - 1.0, 1.0)
  grown = @survey.corners.map(corner => Point { x: corner.x, y: corner.y * growth })
  for part in segment.split(grown) { @follow(part) }
}

fn Tracer.distance_off_map(self, place: Point) -> F64 {
  max(place.x.abs() - @half_size.x, place.y.abs() - @half_size.y)
}
