// The changes that can be made to a drawing, one bend at a time.
import ./drawing { Bend, Drawing, Flaw }
import ./point { Point }

// Moves a bend as near to `target` as it can get on the way there, and says what stopped it.
pub fn with_bend_moved(drawing: Drawing, index: Size, target: Point) -> (Drawing, Flaw?) {
  (from, to) = (drawing.bends[index].point(), Bend.near(target).point())
  var obstacle: Flaw? = none
  for percent in reverse 1..=100 {
    var bends = copy drawing.bends
    bends[index] = Bend.near(from + (to - from) * (F64(percent) / 100.0))
    moved = Drawing(bends) catch flaw {
      obstacle = flaw
      continue
    }

    return (moved, obstacle)
  }

  (drawing, obstacle)
}

// Puts a new bend in the segment where it makes the smallest detour.
pub fn with_bend_at(drawing: Drawing, place: Point) -> Drawing fails Flaw {
  corners = drawing.corners()
  detours = List.filled_by(drawing.segment_count(), index => {
    (from, to) = (corners[index], corners[index + 1])
    (place - from).length() + (to - place).length() - (to - from).length()
  })

  with_bend_in(drawing, index_of_least(detours), place)
}

// Puts a small kink in the longest segment.
pub fn with_extra_bend(drawing: Drawing) -> Drawing fails Flaw {
  spans = drawing.spans()
  longest = index_of_least(spans.map(span => -span.length()))
  kink = drawing.corners()[longest] + spans[longest] * Point { x: 0.5, y: 0.25 }
  with_bend_in(drawing, longest, kink)
}

fn with_bend_in(drawing: Drawing, segment: Size, place: Point) -> Drawing fails Flaw {
  var bends = copy drawing.bends
  bends.insert(segment, Bend.near(place))
  Drawing(bends)
}

pub fn without_bend(drawing: Drawing, index: Size) -> Drawing fails Flaw {
  Drawing(drawing.bends[..index] + drawing.bends[index + 1..])
}

// The nearest bend to a place, if any is within this distance.
pub fn bend_near(drawing: Drawing, place: Point, within: F64) -> Size? {
  distances = drawing.bends.map(bend => (bend.point() - place).length())
  nearest = index_of_least(distances)
  if distances[nearest] <= within { nearest } else { none }
}

fn index_of_least(values: [F64]) -> Size {
  var least: Size = 0
  for index, value in values {
    if value < values[least] { least = index }
  }

  least
}
