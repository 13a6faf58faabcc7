// Which side of the shore is land.
//
// In a deep zoom, a survey's triangle only stands in for the island. If the coast crosses itself,
// one level's stand-in can have the whole map inside out from the next one's. So each frame takes
// its colors from the frame before, and makes up for any such change.
import ./coast { Segment, triangle_around }
import ./drawing { Drawing }
import ./outline { bulge }
import ./point { Point }
import ./survey { Survey }
import ./traveler { Traveler }

const unit_side = Segment { start: Point {}, span: Point { x: 1.0 } }

// A coast that doubles back on itself can crowd any number of segments around one place.
const most_segments = 30_000

// This is too small to see, but moves a place off any layer or corner that's exactly level with it.
const hair = Point { y: 1e-14 }

pub type Shading {
  drawing: Drawing,
  // The level of the last frame's stand-in, and whether the land was outside that.
  level: Int = 0,
  pub readonly is_inside_out: Bool = false,
  spots: List<Point> = [],
}

// A coast starts as the whole island, with the land inside.
pub fn Shading.new(take drawing: Drawing) -> Shading { Shading { drawing } }

// Moves on to the next frame, which shows this survey on a map of this size.
pub fn Shading.follow(edit self, traveler: Traveler, survey: Survey, size: Point) {
  if traveler.drawing != @drawing { self = Shading(traveler.drawing) }
  earlier = replace(edit @spots, spots_on(survey, size))

  // The closer frame's spots are the ones that stay in view.
  var spots = if survey.level > @level { copy @spots } else { earlier }
  corners = @drawing.corners()
  for level in reverse min(@level, survey.level) + 1..=max(@level, survey.level) {
    // Two stand-ins share the traveler's own segment. The rest of them makes one loop, and they
    // disagree about whatever is inside it.
    var rest = unit_side.split(corners)
    own = rest.remove(traveler.segment(level))
    (outer, inner) = (triangle_around(unit_side), triangle_around(own))
    rest.extend([outer[0], outer[2], inner[0], inner[2]])

    // Some levels up, the map is so small that one spot speaks for all.
    spots = spots.map(spot => own.place(spot))
    if spots.all(spot => (spot - spots[0]).length() < hair.length()) { spots.truncate(1) }
    if 2 * spots.count(spot => encloses(copy rest, corners, spot + hair)) > spots.size {
      @is_inside_out = not @is_inside_out
    }
  }

  @level = survey.level
}

// Places all over the map, measured as if the stand-in's middle side were `unit_side`.
fn spots_on(survey: Survey, size: Point) -> List<Point> {
  side = survey.sides[1]
  spread = [-0.4, -0.2, 0.0, 0.2, 0.4]
  spots = spread.flat_map(x => spread.map(y => Point { x: x * size.x, y: y * size.y }))
  spots.map(spot => (spot - side.start) / side.span)
}

// Whether a place is inside the coast that these segments make, by the rule that fills the map.
fn encloses(take segments: List<Segment>, corners: [Point], place: Point) -> Bool {
  radius = bulge(corners)
  height = sway(corners, radius)
  var is_inside = false, done = 0
  while done < segments.size {
    segment = segments[done]
    offset = (place - segment.start) / segment.span - Point { x: 0.5 }
    is_in_reach = offset.length() <= radius and offset.y.abs() <= height
    if is_in_reach and segments.size < most_segments {
      segments.append(segment.split(corners))
    } else if passes_east_of(segment, place) {
      is_inside = not is_inside
    }

    done += 1
  }

  is_inside
}

// How far a segment's coast can get from its line, in lengths of that segment, given its bulge. A
// nearly flat coast can have millions of layers, and this passes over most of them.
fn sway(corners: [Point], radius: F64) -> F64 {
  var height = 0.0
  for part in unit_side.split(corners) {
    offset = part.place(Point { x: 0.5 }).y.abs() + radius * part.span.y.abs()
    height = max(height, offset / (1.0 - part.span.x.abs()))
  }

  height
}

fn passes_east_of(segment: Segment, place: Point) -> Bool {
  (from, to) = (segment.start - place, segment.end() - place)
  (from.y > 0.0) != (to.y > 0.0) and from.x + (to.x - from.x) * from.y / (from.y - to.y) > 0.0
}
