import ./drawing { Bend }
import ./helpers { AnyDrawing, koch }
import ./roles { Zoom }
import ./traveler { Traveler }

const map_size = Point { x: 400.0, y: 300.0 }

test "the outline of Koch's island has every segment of the level that's just too small to split" {
  survey = Survey(Traveler(koch()), 0.0, 150.0)
  side = survey.sides[0].span.length()
  expect trace_land(survey, map_size, side / 8.0).size == 48
  expect trace_land(survey, map_size, side / 24.0).size == 192
}

test "the traveler is on the line that's drawn, at any zoom" (sample: AnyDrawing, zoom: Zoom) {
  survey = Survey(Traveler(sample.drawing()), zoom, 150.0)
  place = survey.traveler_place()
  points = trace_land(survey, map_size, 8.0)
  expect points.any(point => (point - place).length() < 16.0)
  expect points.size <= 12_000
}

test "a coast that lies on top of itself keeps its detail around the traveler" {
  start = Bend { x: 0, y: 0 }
  folded = AnyDrawing { first: start, second: Bend { x: 254, y: 0 }, others: [start, start] }
  survey = Survey(Traveler(folded.drawing()), 130.0, 150.0)
  place = survey.traveler_place()
  expect trace_land(survey, map_size, 8.0).any(point => (point - place).length() < 16.0)
}
