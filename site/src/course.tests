import ./helpers { koch }

test "a second of walking is 100 ticks, and a rest stays put" {
  var course = Course(koch(), 10.0)
  course.make(:walk(0))
  course.advance(1110)
  course.make(:rest)
  course.advance(500)

  // At this zoom a side takes 8 seconds.
  expect (course.traveler.side, course.traveler.segment(1), course.traveler.segment(2)) == (1, 1, 2)
}

test "the zoom gets most of the way in 0.22 seconds, and then arrives" {
  var course = Course(koch(), 10.0)
  course.make(:aim(11_000))
  course.advance(22)
  expect course.zoom.is_near(10.632, 0.001)
  course.advance(120)
  expect course.zoom == 11.0 and not course.is_moving()
}

test "the dive starts from the buzz, and takes 0.4 octaves a second until it levels off" {
  var course = Course(koch(), 10.0)
  course.make(:dive)
  course.advance(1000)
  course.make(:level_off)
  course.advance(200)
  expect course.zoom == 4.0 and course.is_walking
}

test "part of a tick leads smoothly into the next" {
  var course = Course(koch(), 10.0)
  course.make(:walk(7))
  course.make(:aim(14_000))
  (start, middle, end) = (course.score_after(0.0), course.score_after(0.5), course.score_after(1.0))
  course.advance(1)
  expect end == course.score_after(0.0)
  expect start.pace.zoom < middle.pace.zoom < end.pace.zoom
  expect start.traveler.phase(1) < middle.traveler.phase(1) < end.traveler.phase(1)
}
