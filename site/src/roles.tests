test "each level is as many times faster as the drawing has segments" {
  pace = Pace { in_drawing: 5, zoom: 7.0 }
  expect [1, 2, 3].map(level => pace.octave(level).exp2().round_to(9)) == [1.0, 5.0, 25.0]
}

test "zooming in halves the rates, and the highest key doubles them" {
  expect Pace { in_drawing: 4, zoom: 0.0 }.octave(1) == 7.0
  expect Pace { in_drawing: 4, zoom: 1.0 }.octave(1) == 6.0
  expect Pace { in_drawing: 4, zoom: 1.0, semitones: 12 }.octave(1) == 7.0
}

test "a level is shared between two roles during a handover" {
  expect shares_at(4.25) == Shares { melody: 0.0, rhythm: 0.75, tone: 0.25 }
  expect main_role(4.25) == :rhythm and main_role(4.75) == :tone
  expect shares_at(-0.25) == Shares { melody: 0.75, rhythm: 0.25, tone: 0.0 }
  expect main_role(-0.25) == :melody and main_role(0.25) == :rhythm
}

test "a level keeps its role's name until it has faded out" {
  expect [-6.25, -5.75, 13.75, 14.25].map(main_role) == [:too_slow, :melody, :tone, :too_fast]
}

test "the levels between two rates are all found, at any zoom" (pace: Pace) {
  found = pace.levels_between(-6.0, 14.0)
  for level in 1..700 {
    octave = pace.octave(level)
    if -5.999 < octave < 13.999 { expect found.has(level) }
    if found.has(level) { expect -6.001 < octave < 14.001 }
  }
}
