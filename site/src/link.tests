import random
import ./course { Course }
import ./presets { Preset }
import ./session { Session }
import ./helpers { AnyDrawing, take_of }

test "every drawing reads back from its link" (sample: AnyDrawing) {
  expect parse(write(sample.drawing())) == sample.drawing()
}

test "a damaged link isn't a drawing" {
  expect parse(each("", "100_0_150", "100_0_150_x", "100_0_150_111", "-1_50_150_0", "100_0_100_0"))
    is none
}

const long_address = "https://example.com/" + "folder/".repeat(20)

test "a minute with 200 key presses and ten seconds of the wildest scrolling fits in a link" {
  var session = Session(Course(Preset.ramparts.drawing(), 500.0)), chance = random.new(1)
  session.make(:tune(each(false, true)))
  session.start_recording()
  for tick in 0..6000 {
    session.reach(F64(tick))
    if tick % 30 == 0 { session.make(:walk(chance.below(13))) }
    if tick % 30 == 16 { session.make(:rest) }

    // This wheel reports a thousand times a second, and leaps by up to a thousand octaves.
    if 2000 <= tick < 3000 {
      for _ in 0..10 { session.make(:aim(chance.below(1_000_000))) }
    }
  }

  kept = session.finish_recording() else panic("there was a walk")
  whole = to_take(long_address, kept) else panic("it didn't fit")
  expect whole.size <= 8000 and parse_take(whole[long_address.size + 1..]) == kept
}

test "a link can have 8,000 characters and no more" {
  kept = take_of(Course(Preset.headland.drawing(), 0.0), [(0, :dive)], 12_000)
  spare = 8000 - (to_take("", kept) else panic("the longest dive fits")).size
  expect spare > 7000 and to_take("a".repeat(spare), kept)?.size == 8000
  expect to_take("a".repeat(spare + 1), kept) is none
}
