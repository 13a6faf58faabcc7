import ./drawing { Bend }
import ./helpers { AnyDrawing, koch }

fn after_walking(sample: AnyDrawing, zoom: Zoom, tenths: u8) -> Traveler {
  var traveler = Traveler(sample.drawing())
  traveler.walk(Pace { in_drawing: traveler.drawing.segment_count(), zoom }, F64(tenths) / 10.0)
  traveler
}

test "the traveler is always on the map" (sample: AnyDrawing, zoom: Zoom, tenths: u8) {
  survey = Survey(after_walking(sample, zoom, tenths), zoom, 300.0)
  expect survey.traveler_place().length() < 300.0
}

test "the map shows the real island, with north at the top" (sample: AnyDrawing, tenths: u8) {
  traveler = after_walking(sample, 10.0, tenths)
  count = traveler.drawing.segment_count()
  index = (traveler.side * count + traveler.segment(1)) * count + traveler.segment(2)
  real = whole_level(traveler.drawing, 2)[index]
  survey = Survey(traveler, 13.0, 300.0)
  scale = survey.sides[0].span.length()
  expect survey.nearby(2, 1e-9).any(shown => (shown.span / scale - real.span).length() < 1e-9)
}

test "the map doesn't jump as the zoom passes from level to level" {
  traveler = Traveler(koch())
  from = each(8.0, 41.0, 995.0)
  places = List.filled_by(250, i => Survey(traveler, from + F64(i) / 50.0, 300.0).traveler_place())
  for i in 1..places.size { expect (places[i] - places[i - 1]).length() < 8.0 }
}

test "one very long segment doesn't carry the traveler off the map" {
  start = Bend { x: 0, y: 0 }
  sample = AnyDrawing { first: start, second: Bend { x: 240, y: 0 }, others: List.filled(5, start) }
  expect Survey(after_walking(sample, 12.0867, 85), 12.0867, 300.0).traveler_place().length()
    < 290.0
}

test "a followed level that's too fine to make out isn't built, segment by segment" {
  // Here level 9 is a tone of 11.6 kHz, and the map lights half a second of it either way.
  survey = Survey(Traveler(koch()), 9.5, 300.0)
  expect survey.nearby(9, 0.5).size == 0
  expect survey.nearby(4, 0.5).size == 46
}
