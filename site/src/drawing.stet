// The few bends that someone draws. Everything that's seen and heard is made from them.
import ./point { Point }

// A drawing runs from (0, 0) to (width, 0), and a bend can be up to `reach` above or below that.
pub const width = 300
pub const reach = 110

pub const fewest_bends = 2
pub const most_bends = 7

const shortest_segment = 20
const longest_segment = 220

// If the squares of the segments added up to the square of the width, the coast would fill the
// plane. This is 85% of that.
const most_squared_length = 76_500

pub type SegmentCount = Int where fewest_bends + 1 <= it <= most_bends + 1
pub data Bend { x: Int, y: Int } where 0 <= x <= width and -reach <= y <= reach

// Why some bends can't be a drawing.
pub type Flaw = too_few | too_many | too_close | too_long | too_wild

// The nearest bend to a point, which is measured in widths of the drawing.
pub fn Bend.near(point: Point) -> Bend {
  Bend {
    x: (point.x * F64(width)).round().to_int_clamped(0, width),
    y: (point.y * F64(width)).round().to_int_clamped(-reach, reach),
  }
}

pub fn Bend.point(self) -> Point { Point { x: F64(@x), y: F64(@y) } / F64(width) }

// The corners are the start, the bends and the end, so segment i runs from corner i to i + 1.
fn corner(bends: [Bend], index: Int) -> Bend {
  if index <= 0 { return Bend { x: 0, y: 0 } }
  if index > bends.size { Bend { x: width, y: 0 } } else { bends[index - 1] }
}

fn squared_length(bends: [Bend], segment: Int) -> Int {
  (from, to) = (corner(bends, segment), corner(bends, segment + 1))
  (to.x - from.x) * (to.x - from.x) + (to.y - from.y) * (to.y - from.y)
}

fn find_flaw(bends: [Bend]) -> Flaw? {
  if bends.size < fewest_bends { return :too_few }
  if bends.size > most_bends { return :too_many }

  var total = 0
  for segment in 0..=bends.size {
    squared = squared_length(bends, segment)
    if squared < shortest_segment * shortest_segment { return :too_close }
    if squared > longest_segment * longest_segment { return :too_long }
    total += squared
  }

  if total > most_squared_length { :too_wild } else { none }
}

pub type Drawing { pub readonly bends: List<Bend> }
  claim fewest_bends <= @bends.size <= most_bends
  // Every copy is smaller than the whole, and none shrinks to a point.
  claim every segment in 0..=@bends.size { 0 < squared_length(@bends, segment) < width * width }

pub fn Drawing.new(take bends: List<Bend>) -> Drawing fails Flaw {
  claim if succeeds { result.bends == bends }

  if find_flaw(bends) is some(flaw) { fail flaw }
  Drawing { bends }
}

pub fn Drawing.segment_count(self) -> SegmentCount { @bends.size + 1 }

// The corners, scaled to run from (0, 0) to (1, 0).
pub fn Drawing.corners(self) -> List<Point> {
  claim result.size == @bends.size + 2

  List.filled_by(@bends.size + 2, index => corner(@bends, index).point())
}

// Each segment as an arrow, in widths of the drawing.
pub fn Drawing.spans(self) -> List<Point> {
  corners = @corners()
  List.filled_by(@segment_count(), index => corners[index + 1] - corners[index])
}
