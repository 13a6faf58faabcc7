import ./helpers { AnyDrawing, drawing_of, koch, lead_over }
import ./roles { Zoom }

// At this pace a side takes 8 seconds.
const stroll = Pace { in_drawing: 4, zoom: 10.0 }

test "11.1 seconds is one side, one segment of level 1 and two of level 2" {
  var traveler = Traveler(koch())
  traveler.walk(stroll, 11.1)
  expect (traveler.side, traveler.segment(1), traveler.segment(2)) == (1, 1, 2)
}

test "the coast has no end, since a lap comes back to the start" {
  var traveler = Traveler(koch())
  traveler.walk(stroll, 24.0)
  expect traveler == Traveler(koch())
  traveler.walk(stroll, -1.0)
  expect (traveler.side, traveler.segment(1)) == (2, 3)
}

test "small steps add up, at any zoom" (sample: AnyDrawing, zoom: Zoom) {
  start = Traveler(sample.drawing())
  pace = Pace { in_drawing: start.drawing.segment_count(), zoom }

  // A lead is only known up to a third of a lap, which at the top is under a hundredth of a second.
  seconds = min(0.5 / pace.octave(1).exp2(), 2.0)
  var traveler = copy start
  for _ in 0..20 { traveler.walk(pace, seconds / 20.0) }
  expect lead_over(traveler, start, pace) is some(lead) and lead.is_near(seconds, 1e-4)
  expect lead_over(start, traveler, pace) is some(lag) and lag.is_near(-seconds, 1e-4)
}

test "travelers on different parts of the island have no lead when seen up close" {
  var traveler = Traveler(koch())
  traveler.walk(stroll, 5.0)
  expect lead_over(traveler, Traveler(koch()), Pace { in_drawing: 4, zoom: 900.0 }) is none
}

test "a traveler on the last segment stays there when the drawing loses a bend" {
  var traveler = Traveler(koch())
  traveler.walk(stroll, 7.0)
  traveler.move_to(drawing_of([(100, 40), (200, -40)]))
  expect traveler.segment(1) == 2
}
