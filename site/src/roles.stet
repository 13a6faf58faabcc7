// How fast each level goes by, and the musical role that this gives it.
//
// A level's rate is how many of its copies of the drawing are walked in a second. It's written as
// an octave, which is its logarithm: octave 0 is once a second, and octave 7 is 128 times a second.
import ./drawing { SegmentCount }

// Each handover takes one octave, and these are the octaves where they begin.
pub const melody_begins = -6.0
pub const rhythm_begins = -0.5
pub const tone_begins = 4.0
pub const fade_begins = 13.0

pub const deepest_zoom = 1000.0

// The rate of level 1 when the ruler is at its longest.
const first_octave = 7.0

// How many times the traveler's speed has been halved.
pub type Zoom = F64 where 0.0 <= it <= deepest_zoom

// How far a key raises every rate.
pub type Semitones = Int where 0 <= it <= 12

// Level 0 is the bare triangle, which has no copies of the drawing to play.
pub type Level = Int where it >= 1

pub data Pace { in_drawing: SegmentCount, zoom: Zoom, semitones: Semitones = 0 }

pub fn Pace.octave(self, level: Level) -> F64 {
  first_octave + F64(@semitones) / 12.0 - @zoom + F64(level - 1) * F64(@in_drawing).log2()
}

// The coarsest level that's at least this fast.
pub fn Pace.level_at(self, octave: F64) -> Level {
  1 + ((octave - @octave(1)) / F64(@in_drawing).log2()).ceil().to_int_clamped(0, 10_000)
}

// The levels that are at least as fast as `slowest`, and slower than `limit`.
pub fn Pace.levels_between(self, slowest: F64, limit: F64) -> List<Level> {
  var levels = List<Level>()
  for level in @level_at(slowest)..@level_at(limit) { levels.push(level) }
  levels
}

// How much of a level goes to each role.
pub data Shares { melody: F64 = 0.0, rhythm: F64 = 0.0, tone: F64 = 0.0 }

pub fn shares_at(octave: F64) -> Shares {
  (rhythm, tone) = (handed_over(octave, rhythm_begins), handed_over(octave, tone_begins))
  Shares {
    melody: min(handed_over(octave, melody_begins), 1.0 - rhythm),
    rhythm: min(rhythm, 1.0 - tone),
    tone: min(tone, 1.0 - handed_over(octave, fade_begins)),
  }
}

fn handed_over(octave: F64, begins: F64) -> F64 { (octave - begins).clamp(0.0, 1.0) }

pub proof fn the_rate_chooses_the_role(octave: F64) {
  spec shares = shares_at(octave)
  claim if -5.0 <= octave <= -0.5 { shares == Shares { melody: 1.0 } }
  claim if 0.5 <= octave <= 4.0 { shares == Shares { rhythm: 1.0 } }
  claim if 5.0 <= octave <= 13.0 { shares == Shares { tone: 1.0 } }
  claim if octave <= -6.0 or octave >= 14.0 { shares == Shares {} }
}

// What one role gives up, the next one takes.
pub proof fn a_handover_loses_nothing(octave: F64) {
  require -5.0 <= octave <= 13.0

  spec shares = shares_at(octave)
  claim shares.melody >= 0.0 and shares.rhythm >= 0.0 and shares.tone >= 0.0
  claim (shares.melody + shares.rhythm + shares.tone - 1.0).abs() <= 1e-9
}

// No share ever jumps: a hundredth of an octave moves it by at most a hundredth.
pub proof fn handovers_are_smooth(slower: F64, faster: F64) {
  require -2000.0 <= slower <= faster <= 2000.0

  spec most = faster - slower + 1e-9
  claim (shares_at(faster).melody - shares_at(slower).melody).abs() <= most
  claim (shares_at(faster).rhythm - shares_at(slower).rhythm).abs() <= most
  claim (shares_at(faster).tone - shares_at(slower).tone).abs() <= most
}

pub table Role | label: Str {
  too_slow     | "too slow"
  melody       | "melody"
  rhythm       | "rhythm"
  tone         | "tone"
  too_fast     | "too fast"
}

// The role that has most of a level at this rate, which is what the page calls it.
pub fn main_role(octave: F64) -> Role {
  // A level that the page calls too slow or too fast really does play no part.
  claim if octave.is_finite() and result is :too_slow | :too_fast { shares_at(octave) == Shares {} }

  if octave < melody_begins { return :too_slow }
  if octave < rhythm_begins + 0.5 { return :melody }
  if octave < tone_begins + 0.5 { return :rhythm }
  if octave < fade_begins + 1.0 { :tone } else { :too_fast }
}
