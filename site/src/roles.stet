// How fast each level goes by, and the musical role that this gives it.
//
// A level's rate is how many of its copies of the drawing are walked in a second. It's written as
// an octave, which is its logarithm: octave 0 is once a second, and octave 7 is 128 times a second.
import ./drawing { SegmentCount }
import ./stairs { Stairs }

// Each handover takes one octave, and these are the octaves where they begin.
pub const melody_begins = -6.0
pub const rhythm_begins = -0.5
pub const tone_begins = 4.0
pub const fade_begins = 13.0

pub const deepest_zoom = 1000.0

// The rate of level 1 when the ruler is at its longest.
const first_octave = 7.0

// How many times the traveler's speed has been halved.
pub type Zoom = F64 where 0.0 <= it <= deepest_zoom

// How far a key raises every rate.
pub type Semitones = Int where 0 <= it <= 12

// Level 0 is the bare triangle, which has no copies of the drawing to play.
pub type Level = Int where it >= 1

pub data Pace { in_drawing: SegmentCount, zoom: Zoom, semitones: Semitones = 0 }

pub fn Pace.octave(self, level: Level) -> F64 { @stairs().height(level - 1) }

fn Pace.stairs(self) -> Stairs {
  proof levels_are_octaves_apart(@in_drawing)
  Stairs { bottom: first_octave + F64(@semitones) / 12.0 - @zoom, rise: F64(@in_drawing).log2() }
}

// Adding to an octave multiplies the rate, so each level's rate is the one before times the number
// in the drawing. No zoom reaches level 1,000.
pub proof fn each_level_multiplies_the_rate(pace: Pace, level: Level) {
  require level <= 1000

  spec apart = F64(pace.in_drawing).log2()
  claim (apart.exp2() - F64(pace.in_drawing)).abs() <= 1e-9
  claim (pace.octave(level + 1) - pace.octave(level) - apart).abs() <= 1e-9

  levels_are_octaves_apart(pace.in_drawing)
  stairs.each_step_adds_the_rise(pace.stairs(), level - 1)
}

// Level 1 starts at 128 Hz. Each unit of zoom halves every rate, and a key raises them all alike.
pub proof fn the_zoom_and_the_key_move_every_rate(pace: Pace, level: Level) {
  require level <= 1000

  spec top = Pace { in_drawing: pace.in_drawing, zoom: 0.0 }
  spec moved = pace.octave(level) - top.octave(level)
  claim (top.octave(1) - 7.0).abs() <= 1e-9
  claim (moved - (F64(pace.semitones) / 12.0 - pace.zoom)).abs() <= 1e-9

  levels_are_octaves_apart(pace.in_drawing)
  stairs.every_step_moves_with_the_bottom(top.stairs(), pace.stairs(), level - 1)
}

proof fn levels_are_octaves_apart(in_drawing: SegmentCount) {
  claim 1.5 <= F64(in_drawing).log2() <= 3.0
  claim (F64(in_drawing).log2().exp2() - F64(in_drawing)).abs() <= 1e-9
}

// The coarsest level that's at least this fast.
pub fn Pace.level_at(self, octave: F64) -> Level { 1 + @stairs().steps_to(octave) }

// The levels that are at least as fast as `slowest`, and slower than `limit`.
pub fn Pace.levels_between(self, slowest: F64, limit: F64) -> List<Level> {
  require -100.0 <= slowest <= 100.0 and -100.0 <= limit <= 100.0
  claim every level in result {
    level <= 1000 and slowest - 1e-9 < @octave(level) < limit + 1e-9
  }

  claim every level in 1..=1000 {
    if slowest + 1e-9 <= @octave(level) <= limit - 1e-9 { result.has(level) }
  }

  claim every index in 1..result.size { result[index] == result[index - 1] + 1 }

  proof level_at_divides_the_levels(self, slowest)
  proof level_at_divides_the_levels(self, limit)
  (first, end) = (@level_at(slowest), @level_at(limit))
  var levels = List<Level>()
  for level in first..end { levels.push(level) }
  levels
}

pub proof fn level_at_divides_the_levels(pace: Pace, octave: F64) {
  require -100.0 <= octave <= 100.0

  claim pace.level_at(octave) <= 1000
  claim every level in 1..=1000 {
    if level < pace.level_at(octave) {
      pace.octave(level) < octave + 1e-9
    } else {
      pace.octave(level) > octave - 1e-9
    }
  } by {
    stairs.steps_to_divides_them(pace.stairs(), octave, level - 1)
  }
}

// How much of a level goes to each role.
pub data Shares { melody: F64 = 0.0, rhythm: F64 = 0.0, tone: F64 = 0.0 }

pub fn shares_at(octave: F64) -> Shares {
  (rhythm, tone) = (handed_over(octave, rhythm_begins), handed_over(octave, tone_begins))
  Shares {
    melody: min(handed_over(octave, melody_begins), 1.0 - rhythm),
    rhythm: min(rhythm, 1.0 - tone),
    tone: min(tone, 1.0 - handed_over(octave, fade_begins)),
  }
}

fn handed_over(octave: F64, begins: F64) -> F64 { (octave - begins).clamp(0.0, 1.0) }

pub proof fn the_rate_chooses_the_role(octave: F64) {
  spec shares = shares_at(octave)
  claim if -5.0 <= octave <= -0.5 { shares == Shares { melody: 1.0 } }
  claim if 0.5 <= octave <= 4.0 { shares == Shares { rhythm: 1.0 } }
  claim if 5.0 <= octave <= 13.0 { shares == Shares { tone: 1.0 } }
  claim if octave <= -6.0 or octave >= 14.0 { shares == Shares {} }
}

// What one role gives up, the next one takes.
pub proof fn a_handover_loses_nothing(octave: F64) {
  require -5.0 <= octave <= 13.0

  spec shares = shares_at(octave)
  claim shares.melody >= 0.0 and shares.rhythm >= 0.0 and shares.tone >= 0.0
  claim (shares.melody + shares.rhythm + shares.tone - 1.0).abs() <= 1e-9
}

// No share ever jumps: a hundredth of an octave moves it by at most a hundredth.
pub proof fn handovers_are_smooth(slower: F64, faster: F64) {
  require -2000.0 <= slower <= faster <= 2000.0

  spec most = faster - slower + 1e-9
  claim (shares_at(faster).melody - shares_at(slower).melody).abs() <= most
  claim (shares_at(faster).rhythm - shares_at(slower).rhythm).abs() <= most
  claim (shares_at(faster).tone - shares_at(slower).tone).abs() <= most
}

pub table Role | label: Str {
  too_slow     | "too slow"
  melody       | "melody"
  rhythm       | "rhythm"
  tone         | "tone"
  too_fast     | "too fast"
}

// The role that has most of a level at this rate, which is what the page calls it.
pub fn main_role(octave: F64) -> Role {
  // A level that the page calls too slow or too fast really does play no part.
  claim if octave.is_finite() and result is :too_slow | :too_fast { shares_at(octave) == Shares {} }

  // Any other is named for a role that it plays at least as much as the others.
  spec shares = shares_at(octave)
  claim if octave.is_finite() {
    match result {
      :melody =>
        is_rate_of(:melody, octave, 1e-9) and shares.melody >= max(shares.rhythm, shares.tone)
      :rhythm =>
        is_rate_of(:rhythm, octave, 1e-9) and shares.rhythm >= max(shares.melody, shares.tone)
      :tone => is_rate_of(:tone, octave, 1e-9) and shares.tone >= max(shares.melody, shares.rhythm)
      :too_slow | :too_fast => true
    }
  }

  if octave < melody_begins { return :too_slow }
  if octave < rhythm_begins + 0.5 { return :melody }
  if octave < tone_begins + 0.5 { return :rhythm }
  if octave < fade_begins + 1.0 { :tone } else { :too_fast }
}

// Whether a rate is one of a role's, when those reach this many octaves further at each end.
pub spec fn is_rate_of(role: Role, octave: F64, margin: F64) -> Bool {
  match role {
    :melody => -6.0 - margin < octave < 0.5 + margin
    :rhythm => -0.5 - margin < octave < 5.0 + margin
    :tone => 4.0 - margin < octave < 14.0 + margin
    :too_slow | :too_fast => false
  }
}

// A role's rates are those at which it has a share, give or take a billionth of an octave.
pub proof fn a_role_has_a_share_at_just_its_rates(octave: F64) {
  require octave.is_finite()

  spec shares = shares_at(octave)
  claim if is_rate_of(:melody, octave, -1e-9) { shares.melody > 0.0 }
  claim if is_rate_of(:rhythm, octave, -1e-9) { shares.rhythm > 0.0 }
  claim if is_rate_of(:tone, octave, -1e-9) { shares.tone > 0.0 }
  claim is_rate_of(:melody, octave, 0.0) or shares.melody == 0.0
  claim is_rate_of(:rhythm, octave, 0.0) or shares.rhythm == 0.0
  claim is_rate_of(:tone, octave, 0.0) or shares.tone == 0.0
}
