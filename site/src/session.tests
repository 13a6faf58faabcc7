import ./helpers { AnyMove, koch }

test "neither slow frames nor late events change where the moves lead" (
  moves: List<(AnyMove, u8)>,
  frame_ticks: u8,
) {
  var course = Course(koch(), 10.5), session = Session(course)
  var tick = 0, frame = 0.0
  for (any_move, delay) in moves {
    course.advance(any_move.wait)
    course.make(any_move.move())

    tick += any_move.wait
    while frame < F64(tick + Int(delay) % longest_delay) {
      session.show(frame)
      frame += F64(frame_ticks) + 0.7
    }

    session.reach(F64(tick) + 0.3)
    session.make(any_move.move())
  }

  course.advance(300)
  session.show(F64(tick + 300))
  expect session.shown == course
}
