import ./helpers { AnyMove, koch, ramp, take_of }
import ./takes { longest_take }

test "neither slow frames nor late events change where the moves lead" (
  moves: List<(AnyMove, u8)>,
  frame_ticks: u8,
) {
  var course = Course(koch(), 10.5), session = Session(course)
  var tick = 0, frame = 0.0
  for (any_move, delay) in moves {
    course.advance(any_move.wait)
    course.make(any_move.move())

    tick += any_move.wait
    while frame < F64(tick + Int(delay) % longest_delay) {
      session.show(frame)
      frame += F64(frame_ticks) + 0.7
    }

    session.reach(F64(tick) + 0.3)
    session.make(any_move.move())
  }

  course.advance(300)
  session.show(F64(tick + 300))
  expect session.shown.course == course
}

fn Session.make_at(edit self, tick: Int, move: Move) {
  @reach(F64(tick))
  @make(move)
}

fn Session.finish_at(edit self, tick: Int) -> Take? {
  @reach(F64(tick))
  @finish_recording()
}

fn armed() -> Session {
  var session = Session(Course(koch(), 10.5))
  session.start_recording()
  session
}

test "a take runs from its first walk to the end of its last" {
  var session = armed()
  session.make_at(100, :follow(3))
  session.make_at(300, :walk(0))
  session.make_at(700, :rest)
  session.make_at(800, :walk(12))
  session.make_at(1000, :rest)
  session.make_at(1100, :aim(0))
  start = Course { ..Course(koch(), 10.5), first_level: 3 }
  expect session.finish_at(1300) == take_of(start, [(400, :rest), (500, :walk(12))], 700)
  expect session.activity is :free_play
}

test "a take starts at once if a walk is under way, and finishing it doesn't stop the walk" {
  var session = Session(Course(koch(), 10.5))
  session.make_at(0, :walk(4))
  session.reach(250.0)
  session.start_recording()
  start = copy session.shown.course
  expect session.finish_at(400) == take_of(start, [], 150) and session.shown.course.is_walking
}

test "there's no take without a walk" {
  var session = armed()
  session.make_at(100, :aim(0))
  if each(false, true) {
    for tick in [150, 180] {
      session.make_at(tick, :walk(0))
      session.make_at(tick, :rest)
    }
  }

  expect session.finish_at(500) is none and session.activity is :free_play
}

test "a take that's finished late still ends at two minutes" {
  var session = armed()
  session.make_at(50, :dive)
  session.make_at(12_050, :walk(2))
  expect session.finish_at(12_400) is some(kept) and kept.ticks == 12_000 and kept.moves.is_empty()
}

test "a take comes to exactly the same place as the walk did, at every tick" (
  before: List<AnyMove>,
  moves: List<AnyMove>,
) {
  var session = Session(Course(koch(), 10.5)), tick = 0
  for any_move in before {
    tick += any_move.wait
    session.make_at(tick, any_move.move())
  }

  session.make(:walk(0))
  session.start_recording()
  began = tick
  var played = List<(Int, Course)>()
  for any_move in moves {
    for _ in 0..any_move.wait % 16 {
      session.show(F64(tick))
      played.push((tick - began, session.shown.course))
      tick += 1
    }

    session.make_at(tick, any_move.move())
  }

  last_walk = played.last_where(((at, course)) => course.is_walking and at < longest_take)
  found = session.finish_at(tick)
  expect found?.ticks == last_walk.map(((at, _)) => at + 1)
  kept = found else return
  var playback = kept.playback(77)
  for (at, course) in played[..kept.ticks] {
    playback.advance_to(77 + at)
    expect playback.course == course
  }

  playback.advance_to(77 + kept.ticks)
  expect not playback.course.is_walking
}

// This take walks on the snowflake for a second, and then on the ramp.
fn two_coasts() -> Take { take_of(Course(koch(), 9.0), [(100, :redraw(ramp()))], 200) }

test "after a replay ends or is stopped, the player's own course is back, at rest" (
  moves: List<AnyMove>,
  stop_after: u8,
) {
  var session = Session(Course(ramp(), 10.5)), tick = 0
  for any_move in moves {
    tick += any_move.wait
    session.make_at(tick, any_move.move())
  }

  own = Course { ..session.shown.course, is_walking: false, is_diving: false }
  session.wait_for_sound()
  session.replay(two_coasts())
  expect session.shown.course == two_coasts().start
  session.show(F64(tick + stop_after))
  expect session.own_drawing() == own.traveler.drawing
  expect (session.mode() == :replaying) == (stop_after < 200)
  session.stop_replay()
  expect session.shown.course == own and not session.heard.course.is_walking
}

test "taking over keeps the replay's place, and gives back the earlier drawing if it differs" {
  var session = Session(Course(ramp(), 10.5))
  session.wait_for_sound()
  session.replay(two_coasts())
  tick = each(50, 150)
  session.reach(F64(tick))
  resting = Course { ..session.shown.course, is_walking: false }
  expect session.take_over() == if tick == 50 { some(ramp()) } else { none }
  session.show(1000.0)
  expect session.shown.course == resting and session.own_drawing() == resting.traveler.drawing
}

test "recording and replaying never run together" {
  var session = armed()
  if each(false, true) { session.make(:walk(0)) }
  session.wait_for_sound()
  session.replay(two_coasts())
  expect session.mode() is :waiting_for_walk | :recording
  _ = session.finish_recording()
  session.wait_for_sound()
  session.replay(two_coasts())
  session.start_recording()
  expect session.finish_recording() is none and session.mode() == :replaying
}

test "a replay that's waiting for the sound can't be recorded over or finished" {
  var session = Session(Course(ramp(), 10.5))
  session.wait_for_sound()
  session.start_recording()
  expect session.finish_recording() is none and session.mode() == :waiting_for_sound
}

test "a replay that began without sound starts over with it, and still gives my course back" {
  var session = Session(Course(ramp(), 10.5))
  session.wait_for_sound()
  session.replay(two_coasts(), has_sound: false)
  session.reach(150.0)
  expect session.shown.course.is_walking and not session.heard.course.is_walking
  session.replay(two_coasts())
  expect session.heard == two_coasts().playback(150) and session.elapsed() == 0
  session.show(350.0)
  expect session.shown.course == Course(ramp(), 10.5)
}
