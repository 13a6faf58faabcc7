import ./helpers { AnyDrawing, AnyMove, koch, ramp, take_of }
import ./performer { Performer }

test "a take comes back exactly as it was packed" (
  sample: AnyDrawing,
  zoom: Zoom,
  before: List<AnyMove>,
  moves: List<AnyMove>,
  last_wait: u8,
) {
  var start = Course(sample.drawing(), zoom)
  for any_move in before {
    start.make(any_move.move())
    start.advance(any_move.wait % 16)
  }

  var timed = List<(Int, Move)>(), tick = 0
  for any_move in moves[..min(moves.size, 40)] {
    tick += any_move.wait
    timed.push((tick, any_move.move()))
  }

  kept = take_of(start, timed, tick + Int(last_wait) + 1)
  expect unpack(pack(kept)) == kept
}

fn every_kind() -> Take {
  moves: List<(Int, Move)> = [
    (0, :aim(9000)),
    (5, :walk(7)),
    (5, :follow(3)),
    (40, :redraw(ramp())),
    (90, :rest),
    (300, :fly_to(0)),
    (310, :dive),
    (400, :level_off),
  ]

  take_of(Course(koch(), 10.5), moves, 500)
}

// The same, but it starts in tune, and the switch goes off and on again at its end.
fn every_kind_in_tune() -> Take {
  plain = every_kind()
  switches: List<(Int, Move)> = [(420, :tune(false)), (450, :tune(true))]
  moves = plain.moves.map(timed => (timed.tick, timed.move)) + switches
  take_of(Course { ..plain.start, is_in_tune: true }, moves, plain.ticks)
}

test "a text that's cut short, added to or changed in any one place is refused" {
  kept = each(every_kind(), every_kind_in_tune())
  text = pack(kept)
  expect unpack(text) == kept and unpack(text + "A") is none
  for at in 0..text.size {
    expect unpack(text[..at]) is none and unpack(text[..at] + text[at + 1..]) is none
    for other in ["A", "B", "_", "%"] {
      if text[at..at + 1] != other { expect unpack(text[..at] + other + text[at + 1..]) is none }
    }
  }
}

test "a forged text with a good checksum is refused, or else is a take that plays" (
  changes: List<(u8, u8)>,
) {
  text = pack(each(every_kind(), every_kind_in_tune()))
  var bytes = codec.from_base64_exact(text, codec.base64_url_safe) else panic("that's base64")
  bytes.truncate(bytes.size - 4)

  // The middle is all wheels, so this changes the ends.
  for (place, value) in changes[..min(changes.size, 2)] {
    bytes[(Int(place) % 80 - 60).floor_mod(bytes.size)] = value
  }

  bytes.put_le32(crc.crc32(0, bytes))
  forged = unpack(codec.base64_url(bytes)) else return
  var performer = Performer(3000.0, forged.playback(0), 100), samples = List.filled(1500, F32(0.0))
  performer.fill(edit samples)
  performer.keep_up_with(F64(forged.ticks))
  performer.fill(edit samples)
  expect samples.all(sample => sample.abs() < 1.0)
}

// If this fails, links that people have already sent have changed. Add a version, and keep this
// one.
test "a take of version 1 keeps its text, and still leads to the same place" {
  var playback = every_kind().playback(0)
  playback.advance_to(500)
  place = List.filled_by(16, index => "{playback.course.traveler.segment(index + 1)}").join("")
  text = pack(every_kind())
  expect "{text.size} {text[text.size - 6..]} {place}" == "548 VYVf3q 0002130203312331"
}

test "a take of version 2 keeps its text" {
  text = pack(every_kind_in_tune())
  expect "{text.size} {text[text.size - 6..]}" == "558 60HHtA"
}
