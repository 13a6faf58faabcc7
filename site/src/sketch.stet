// Turns a freehand stroke into a drawing, by keeping its most telling bends.
import ./drawing { Bend, Drawing, fewest_bends, most_bends }
import ./point { Point }

// These are in widths of the drawing.
const shortest_stroke = 0.15
const smallest_bend = 0.035
const least_spacing = 0.08
const longest_gap = 0.6

// The stroke is turned and stretched so that its ends are the drawing's. There's no drawing unless
// it goes across the paper, which rules out a loop, and a swipe that was meant to scroll the page.
pub fn drawing_from(stroke: [Point]) -> Drawing? {
  (first, last) = (try stroke.first(), try stroke.last())
  if (last.x - first.x).abs() < shortest_stroke { return none }
  if last.x < first.x { return drawing_from(stroke.reversed()) }

  // If the bends are all crowded into one part, some have to go to leave room for the rest.
  points = stroke.map(point => (point - first) / (last - first))
  for bend_count in reverse 0..=most_bends {
    if tamed(with_gaps_filled(main_corners(points, bend_count))) is some(found) { return found }
  }

  panic("a straight line is always a drawing")
}

// Starts with the two ends, and keeps adding the point that's farthest from the line so far.
fn main_corners(points: [Point], bend_count: Int) -> List<Point> {
  var kept: List<Int> = [0, points.size - 1]
  while kept.size < bend_count + 2 {
    kept.push(farthest(points, kept) else break)
    kept.sort()
  }

  kept.map(index => points[index])
}

fn farthest(points: [Point], kept: [Int]) -> Int? {
  var found: Int? = none, largest = smallest_bend
  for next in 1..kept.size {
    (from, to) = (points[kept[next - 1]], points[kept[next]])
    for index in kept[next - 1] + 1..kept[next] {
      point = points[index]
      if min((point - from).length(), (point - to).length()) < least_spacing { continue }
      along = ((point - from) / (to - from)).x.clamp(0.0, 1.0)
      distance = (point - from - (to - from) * along).length()
      if distance > largest { (found, largest) = (index, distance) }
    }
  }

  found
}

// Halves the longest segment until there are enough bends and none is too far from the next.
fn with_gaps_filled(take corners: List<Point>) -> List<Point> {
  while corners.size < most_bends + 2 {
    gaps = List.filled_by(corners.size - 1, i => ((corners[i + 1] - corners[i]).length(), i))
    (gap, index) = gaps.max() else panic("a stroke has two ends")
    if gap <= longest_gap and corners.size >= fewest_bends + 2 { break }
    corners.insert(index + 1, (corners[index] + corners[index + 1]) / 2.0)
  }

  corners
}

// Flattens the corners until they fit on the paper and aren't too wild.
fn tamed(corners: [Point]) -> Drawing? {
  inner = corners[1..corners.size - 1]
  for percent in reverse 5..=100 {
    flatter = inner.map(corner => Point { x: corner.x, y: corner.y * F64(percent) / 100.0 })
    if flatter.any(corner => corner.y.abs() > F64(drawing.reach) / F64(drawing.width)) { continue }
    return Drawing(flatter.map(Bend.near)) catch _ { continue }
  }

  none
}
