// Evenly spaced heights, as the levels' octaves are, and the proofs that rounding keeps them so.
pub data Stairs { bottom: F64, rise: F64 } where -1000.0 <= bottom <= 10.0 and 1.5 <= rise <= 3.0

pub fn Stairs.height(self, step: Int) -> F64 { @bottom + F64(step) * @rise }

// The first step that's at least this high.
pub fn Stairs.steps_to(self, height: F64) -> Size {
  require -100.0 <= height <= 100.0
  claim result <= 800 and @height(result) >= height - 1e-10
  claim result == 0 or @height(result - 1) <= height + 1e-10

  steps = ((height - @bottom) / @rise).ceil().to_int_clamped(0, 10_000)
  prove steps <= 800 and F64(steps) * @rise >= (height - @bottom) - 1e-11
  prove steps == 0 or F64(steps - 1) * @rise <= (height - @bottom) + 1e-11
  steps
}

pub proof fn each_step_adds_the_rise(stairs: Stairs, step: Size) {
  require step <= 1000
  claim (stairs.height(step + 1) - stairs.height(step) - stairs.rise).abs() <= 1e-9

  prove F64(step + 1) == F64(step) + 1.0
}

pub proof fn every_step_moves_with_the_bottom(from: Stairs, to: Stairs, step: Size) {
  require step <= 1000 and from.rise == to.rise
  claim (to.height(step) - from.height(step) - (to.bottom - from.bottom)).abs() <= 1e-10
  claim -2000.0 <= to.height(step) - from.height(step) <= 2000.0
}

pub proof fn steps_to_divides_them(stairs: Stairs, height: F64, step: Size) {
  require -100.0 <= height <= 100.0 and step <= 1000

  spec found = stairs.steps_to(height)
  claim if step < found { stairs.height(step) < height + 1e-9 }
  claim if step >= found { stairs.height(step) > height - 1e-9 }

  if step < found {
    never_go_down(stairs, step, found - 1)
  } else {
    never_go_down(stairs, found, step)
  }
}

proof fn never_go_down(stairs: Stairs, lower: Size, upper: Size) {
  require lower <= upper <= 1000
  claim stairs.height(lower) <= stairs.height(upper) + 1e-10

  prove F64(lower) <= F64(upper)
  prove (F64(upper) - F64(lower)) * stairs.rise >= 0.0
}
