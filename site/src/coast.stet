// The coast, a level at a time. Level 0 is a triangle, and each later level replaces every segment
// with a smaller copy of the drawing.
import ./drawing { Drawing, SegmentCount }
import ./point { Point }

pub const side_count = 3

const largest_count = 9_999_999

// The island goes clockwise, so whatever is drawn above the line points out to sea.
const third_of_a_turn = Point { x: -0.5, y: -(0.75.sqrt()) }

// `begins` is when the traveler reaches the segment, and `lasts` is how long it takes to walk.
pub data Segment { start: Point, span: Point, begins: F64 = 0.0, lasts: F64 = 1.0 }

// Where a point of the drawing lands when the drawing is laid along this segment.
pub fn Segment.place(self, point: Point) -> Point { @start + @span * point }

pub fn Segment.end(self) -> Point { @start + @span }

// The copy of the drawing that replaces this segment. Its parts take equal times to walk, whatever
// their lengths, which is what gives each level a steady rate.
pub fn Segment.split(self, corners: [Point]) -> List<Segment> {
  require corners.size >= 2
  claim result.size == corners.size - 1

  lasts = @lasts / F64(corners.size - 1)
  List.filled_by(corners.size - 1, index => Segment {
    start: @place(corners[index]),
    span: @span * (corners[index + 1] - corners[index]),
    begins: @begins + lasts * F64(index),
    lasts,
  })
}

// The triangle that has this as its middle side.
pub fn triangle_around(side: Segment) -> List<Segment> {
  claim result.size == side_count

  (before, after) = (side.span / third_of_a_turn, side.span * third_of_a_turn)
  [
    Segment { ..side, start: side.start - before, span: before, begins: side.begins - side.lasts },
    side,
    Segment { ..side, start: side.end(), span: after, begins: side.begins + side.lasts },
  ]
}

// Every segment of one level, in the order that they're walked.
pub fn whole_level(drawing: Drawing, level: Size) -> List<Segment> {
  claim result.size == count_by_rule(drawing.bends.size + 1, level)

  var segments = triangle_around(Segment { start: Point {}, span: Point { x: 1.0 } })
  for _ in 0..level { segments = next_level(segments, drawing) }
  segments
}

fn next_level(segments: [Segment], drawing: Drawing) -> List<Segment> {
  claim result.size == segments.size * (drawing.bends.size + 1)

  corners = drawing.corners()
  var finer = List<Segment>()
  for segment in segments { finer.append(segment.split(corners)) }
  finer
}

// How many segments a level has, or none if that has more than seven digits.
pub fn count_segments(in_drawing: SegmentCount, level: Size) -> Int? {
  claim if result is some(count) { count == count_by_rule(in_drawing, level) }
  claim (result is none) == (count_by_rule(in_drawing, level) > 9_999_999)

  if level == 0 { return side_count }
  count = (try count_segments(in_drawing, level - 1)) * in_drawing
  if count > largest_count { none } else { count }
}

// The rule: each level has the previous level's segment count times the number in the drawing.
spec fn count_by_rule(in_drawing: Int, level: Int) -> Int {
  if level <= 0 { 3 } else { count_by_rule(in_drawing, level - 1) * in_drawing }
}
