// How the walk and the zoom move on, a tick at a time.
//
// A zoom magnifies any difference in the traveler's place: after two minutes of the dive, a
// nanosecond at its start has become days. So nothing here depends on frames, and the same moves at
// the same ticks always lead to exactly the same place.
import ./drawing { Drawing }
import ./roles { Level, Pace, Semitones, Zoom, deepest_zoom, main_role }
import ./score { Score }
import ./traveler { Traveler }
import ./tuning { Tuning, is_on_note }

pub const ticks_a_second = 100
const tick_seconds = 1.0 / F64(ticks_a_second)

// The zoom that's wanted is a whole number of notches, so that a link can hold it in few bytes.
pub const notches_an_octave = 1000.0
pub const deepest_aim = 1_000_000
pub type Aim = Int where 0 <= it <= deepest_aim

// This much of the gap to the wanted zoom is left after each tick.
const zoom_easing = (-tick_seconds / 0.22).exp()

const dive_notches_a_tick = 4

// A flight through more octaves than this would only be a flicker.
const longest_flight = 16.0

// The bend comes in over this many octaves at the end of a zoom. Any sooner, and a moving zoom
// would go down in steps, which have false tones. Any later, and the pitch could overshoot its
// note.
const bend_reach = 0.5 / 12.0

// Everything that a player can do to the sound, but for the volume.
pub type Move =
  | walk(Semitones)
  | rest
  | dive
  | level_off
  | aim(Aim)
  | fly_to(Aim)
  | follow(Level)
  | redraw(Drawing)
  | tune(Bool)

pub data Course {
  traveler: Traveler,
  zoom: Zoom,
  aim: Aim,
  // This outlasts the key that chose it, so that a note doesn't change pitch as it fades.
  semitones: Semitones = 0,
  first_level: Level = 1,
  is_walking: Bool = false,
  is_diving: Bool = false,
  is_in_tune: Bool = false,
}

pub fn Course.new(take drawing: Drawing, zoom: Zoom) -> Course {
  Course { traveler: Traveler(drawing), zoom, aim: aim_at(zoom) }
}

pub fn aim_at(zoom: Zoom) -> Aim {
  (zoom * notches_an_octave).round().to_int_clamped(0, deepest_aim)
}

pub fn Course.wanted_zoom(self) -> Zoom { F64(@aim) / notches_an_octave }

pub fn Course.pace(self) -> Pace {
  Pace { in_drawing: @traveler.drawing.segment_count(), zoom: @zoom, semitones: @semitones }
}

fn Course.wanted_pace(self) -> Pace { Pace { ..@pace(), zoom: @wanted_zoom() } }

pub fn Course.is_moving(self) -> Bool { @is_walking or @zoom != @wanted_zoom() }

pub fn Course.make(edit self, move: Move) {
  match move {
    :walk(semitones) => (@is_walking, @semitones) = (true, semitones)
    :rest => (@is_walking, @is_diving) = (false, false)
    :dive => {
      (@zoom, @aim, @semitones, @first_level) = (0.0, 0, 0, 1)
      (@is_walking, @is_diving) = (true, true)
    }
    :level_off => @is_diving = false
    :aim(aim) => @aim = aim
    :fly_to(aim) => {
      @aim = aim
      @zoom = min(@zoom, @wanted_zoom() + longest_flight)
    }
    :follow(level) => @first_level = level
    :redraw(drawing) => @traveler.move_to(drawing)
    :tune(is_on) => @is_in_tune = is_on
  }

  @stop_following_if_unheard()
}

pub fn Course.advance(edit self, ticks: Int) {
  for _ in 0..ticks {
    if not @is_moving() { return }
    if @is_walking { @traveler.walk(@pace(), tick_seconds) }
    if @is_diving { @aim = min(@aim + dive_notches_a_tick, deepest_aim) }
    @zoom = @next_zoom()
    @stop_following_if_unheard()
  }
}

fn Course.next_zoom(self) -> Zoom {
  wanted = @wanted_zoom()
  gap = (@zoom - wanted) * zoom_easing
  if gap.abs() < 0.002 { wanted } else { (wanted + gap).clamp(0.0, deepest_zoom) }
}

// Otherwise a level that had slid out of hearing could silence the page, with nothing to say why.
fn Course.stop_following_if_unheard(edit self) {
  if @first_level > 1 and main_role(@pace().octave(@first_level)) is :too_slow | :too_fast {
    @first_level = 1
  }
}

// What's seen and heard this far through the coming tick, from 0 to 1.
pub fn Course.score_after(self, part: F64) -> Score {
  // The switch bends nothing while it's off, and never by more than half a semitone.
  claim if not @is_in_tune { result.bend == 0.0 }
  claim if @first_level <= 1000 and 0.0 <= part <= 1.0 { result.bend.abs() <= 0.5 + 1e-6 }

  // Once the zoom has settled, the tuned level is on its keynote.
  spec tuning = Tuning(@wanted_pace(), @first_level)
  claim if @is_in_tune and @zoom == @wanted_zoom() and @first_level <= 1000 and 0.0 <= part <= 1.0 {
    result.pace == @wanted_pace()
      and result.bend == tuning.bend
      and is_on_note(@wanted_pace().octave(tuning.level), tuning.bend, tuning.keynote)
  }

  var score = Score { traveler: @traveler, pace: @pace(), first_level: @first_level }
  if @is_walking { score.traveler.walk(score.pace, part * tick_seconds) }
  score.pace.zoom = (@zoom + (@next_zoom() - @zoom) * part).clamp(0.0, deepest_zoom)
  score.bend = @bend_at(score.pace.zoom)
  score
}

fn Course.bend_at(self, zoom: Zoom) -> F64 {
  claim if @is_in_tune and zoom == @wanted_zoom() and @first_level <= 1000 {
    result == Tuning(@wanted_pace(), @first_level).bend
  }

  if not @is_in_tune { return 0.0 }
  share = max(1.0 - (zoom - @wanted_zoom()).abs() / bend_reach, 0.0)
  share * Tuning(@wanted_pace(), @first_level).bend
}
