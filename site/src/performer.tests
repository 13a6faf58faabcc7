import ./course { Course, Move }
import ./helpers { AnyDrawing, AnyMove, ramp, take_of }
import ./listening { decibels, loudest_click, peak, pitch, power, samples_from, stray_power }
import ./presets { Preset }
import ./session { Session }
import ./takes { Take }

fn Performer.listen(edit self, ticks: Int) -> List<F64> {
  size = (F64(ticks) * @sample_rate / 100.0).to_int_clamped()
  samples_from(size, (edit block) => @fill(edit block))
}

test "a take's notes and rests come at their ticks" {
  kept = take_of(Course(ramp(), 8.0), [(100, :rest), (200, :walk(0))], 300)
  var performer = Performer(8000.0, kept.playback(0), 100)
  for note in [0, 4] { expect pitch(performer.listen(50), 8000.0) == note }
  expect peak(performer.listen(100)[6400..]) == 0.0
  for note in [9, -5] { expect pitch(performer.listen(50), 8000.0) == note }
  expect peak(performer.listen(100)[6400..]) == 0.0
}

test "at five frames a second, a dive and a deep zoom sound the same live as in their take" {
  (sample_rate, is_tuned) = (12_800.0, each(false, true))
  var session = Session(Course(ramp(), 10.5))
  var first = Performer(sample_rate, session.heard, 100), heard = List<F64>()
  session.start_recording()
  for frame in 0..30 {
    now = F64(20 * frame)
    session.reach(now)
    move: Move? = match frame {
      0 => :dive
      10 => :aim(60_000)
      15 => :tune(is_tuned)
      20 => :walk(7)
      else => none
    }

    if move is some(made) {
      session.make(made)
      first.play(session.heard, now)
    }

    first.keep_up_with(now)
    heard.append(first.listen(20))
  }

  session.reach(600.0)
  kept = session.finish_recording() else panic("there was a walk")
  var again = Performer(sample_rate, kept.playback(0), 100)
  expect peak(heard) > 0.1 and again.listen(600) == heard
}

test "news that comes a little late or early doesn't upset the beat" {
  var session = Session(Course(ramp(), 6.0))
  session.make(:walk(0))
  var steady = Performer(12_800.0, session.heard, 100), jostled = copy steady
  error = each(-4.0, 0.9)
  for frame in 0..20 {
    now = F64(5 * frame) + if frame % 2 == 0 { 0.0 } else { error }
    session.reach(now)
    session.make(:walk(0))
    jostled.play(session.heard, now)
    jostled.keep_up_with(now + 1.0)
    expect jostled.listen(5) == steady.listen(5)
  }
}

test "a sound that has fallen behind the page catches up" {
  kept = take_of(Course(ramp(), 8.0), [], 300)
  var performer = Performer(8000.0, kept.playback(0), 100)
  _ = performer.listen(10)
  performer.keep_up_with(100.0)
  expect pitch(performer.listen(50), 8000.0) == 9
}

test "no move in a take makes a click" (
  sample: AnyDrawing,
  eighths: u8,
  moves: (AnyMove, AnyMove),
) {
  start = Course(sample.drawing(), F64(eighths) / 8.0)
  kept = take_of(start, [(2, moves.0.move()), (4, moves.1.move())], 6)
  var performer = Performer(48_000.0, kept.playback(0), 100)
  expect loudest_click(List.filled(100, 0.0) + performer.listen(8)) < 1e-4
}

test "the In tune switch makes no click, nor does any move while it's on" (
  sample: AnyDrawing,
  eighths: u8,
  any_move: AnyMove,
) {
  moves: List<(Int, Move)> = [(2, :tune(true)), (4, any_move.move()), (6, :tune(false))]
  kept = take_of(Course(sample.drawing(), F64(eighths) / 8.0), moves, 8)
  var performer = Performer(48_000.0, kept.playback(0), 100)
  expect loudest_click(List.filled(100, 0.0) + performer.listen(8)) < 1e-4
}

test "a take's beat has false tones 75 dB under it at most" {
  // At a zoom of 4, level 1 takes an eighth of a second, which is no whole number of blocks or
  // ticks.
  start = Course(Preset.all[each(0..Preset.all.size)].drawing(), 4.0)
  var performer = Performer(44_104.0, take_of(start, [], 200).playback(0), 100)
  _ = performer.listen(20)
  samples = performer.listen(40)
  expect power(samples) > 0.001 and stray_power(samples, 5513) <= power(samples) * decibels(-75.0)
}

type Ending = runs_out | stopped | taken_over

test "a replay starts and ends without a click, and its last note dies away at its own pitch" {
  var session = Session(Course(Preset.fjords.drawing(), 3.0))
  session.make(:walk(12))
  var performer = Performer(48_000.0, session.heard, 100)
  var samples = List.filled(100, 0.0) + performer.listen(4)
  session.reach(4.0)
  ending = each(Ending.runs_out, :stopped, :taken_over)
  session.wait_for_sound()
  session.replay(take_of(Course(ramp(), 0.0), [], if ending == :runs_out { 20 } else { 100 }))
  performer.play(session.heard, 4.0)
  samples.append(performer.listen(20))

  session.reach(24.0)
  if ending == :taken_over { _ = session.take_over() } else { session.stop_replay() }
  performer.play(session.heard, 24.0)
  tail = performer.listen(10)
  expect pitch(tail, 48_000.0) == 0 and loudest_click(samples + tail) < 1e-4
}

// Plays a take as the page would have it played, a frame every 50 ms until it's well over. The
// speakers hear of it this many ticks late, and the page's clock said so if `is_known`.
fn replay_heard(kept: Take, late: Int, is_known: Bool) -> List<F64> {
  var session = Session(Course(ramp(), 10.5))
  var performer = Performer(12_800.0, session.heard, 100), samples = List<F64>()
  session.wait_for_sound()
  session.replay(kept)
  var sent = copy session.heard
  performer.play(sent, if is_known { F64(late) } else { 0.0 })
  for tick in 0..kept.ticks + 10 by 5 {
    now = F64(tick + late)
    session.show(now)
    if session.heard == sent {
      performer.keep_up_with(now)
    } else {
      performer.play(session.heard, now)
    }

    sent = session.heard
    samples.append(performer.listen(5))
  }

  samples
}

test "a replay that reaches the speakers 160 ms late still has its first short note, and its last" {
  kept = take_of(Course(ramp(), 0.0), [(8, :rest), (90, :walk(12))], 98)
  samples = replay_heard(kept, 16, each(false, true))
  expect pitch(samples[..1024], 12_800.0) == 0 and peak(samples[..1024]) > 0.1
  expect pitch(samples[11_520..12_544], 12_800.0) == 12 and peak(samples[11_520..12_544]) > 0.1
}

test "any take that's up to half a second late is heard just as its file has it" (
  moves: (AnyMove, AnyMove, AnyMove),
  late: u8,
  is_known: Bool,
) {
  timed = [(0, moves.0.move()), (3, moves.1.move()), (9, moves.2.move())]
  kept = take_of(Course(ramp(), 0.0), timed, 10)
  var on_time = Performer(12_800.0, kept.playback(0), 100)
  expect replay_heard(kept, Int(late) % 50, is_known) == on_time.listen(20)
}
