import ./helpers { drawing_of, koch }

// A stroke through these places, with ten points on each leg.
fn stroke_through(places: [(Int, Int)]) -> List<Point> {
  points = places.map(((x, y)) => Point { x: F64(x), y: F64(y) } / 300.0)
  var stroke: List<Point> = [points[0]]
  for leg in 1..points.size {
    step = (points[leg] - points[leg - 1]) / 10.0
    for i in 1..=10 { stroke.push(points[leg - 1] + step * F64(i)) }
  }

  stroke
}

test "a stroke keeps its corners, whichever way it's drawn" {
  stroke = stroke_through([(0, 0), (100, 0), (150, 87), (200, 0), (300, 0)])
  expect drawing_from(stroke) == koch() and drawing_from(stroke.reversed()) == koch()
}

test "a small stroke is stretched to fit, and its wobbles are ignored" {
  stroke = stroke_through([(50, 40), (75, 52), (100, 60), (150, 20), (200, 40)])
  expect drawing_from(stroke) == drawing_of([(100, 40), (200, -40)])
}

test "a single peak gets a second bend, which doesn't change its shape" {
  expect drawing_from(stroke_through([(0, 0), (100, 60), (300, 0)]))
    == drawing_of([(100, 60), (200, 30)])
}

test "a wild zigzag is flattened until it can be a coast" {
  stroke = stroke_through([(0, 0), (60, 100), (120, -100), (180, 100), (240, -100), (300, 0)])

  // Its three long legs are halved first.
  tamer = drawing_of([(60, 89), (90, 0), (120, -89), (150, 0), (180, 89), (210, 0), (240, -89)])
  expect drawing_from(stroke) == tamer
}

test "a stroke whose bends are all crowded at one end still makes a drawing" {
  crowded = [(11, 0), (21, 15), (32, 0), (235, 0), (246, 18), (257, -120), (267, 126), (278, 0)]
  expect drawing_from(stroke_through([(0, 0)] + crowded + [(300, 0)])) is not none
}

test "a loop, a swipe down the page or an empty stroke isn't a drawing" {
  expect drawing_from(stroke_through([(100, 0), (150, 80), (200, 0), (110, 0)])) is none
  expect drawing_from(stroke_through([(150, 100), (160, -100)])) is none
  expect drawing_from([]) is none
}

test "any stroke that goes steadily across the paper makes a drawing" (heights: List<i8>) {
  inner = List.filled_by(heights.size, i => (300 * (i + 1) / (heights.size + 1), Int(heights[i])))
  expect drawing_from(stroke_through([(0, 0)] + inner + [(300, 0)])) is not none
}

test "no scribble is a problem" (first: Bend, rest: List<Bend>) {
  _ = drawing_from(stroke_through(([first] + rest).map(bend => (bend.x, bend.y))))
}
