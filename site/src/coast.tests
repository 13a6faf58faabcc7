import ./helpers { AnyDrawing, koch }

test "Koch's snowflake has 3, 12, 48 and 192 segments" {
  expect [0, 1, 2, 3].map(level => whole_level(koch(), level).size) == [3, 12, 48, 192]
  expect count_segments(4, 10) == 3_145_728
  expect count_segments(4, 11) is none
}

test "a bend above the line points away from the island" {
  expect whole_level(koch(), 0)[0].start.y.is_near(-0.866, 0.001)
  expect whole_level(koch(), 1)[6].start == Point { x: 0.5, y: 0.29 }
}

test "each level is a closed loop, with a copy of the drawing on each earlier segment" (
  sample: AnyDrawing,
) {
  drawing = sample.drawing()
  count = drawing.segment_count()
  (coarse, fine) = (whole_level(drawing, 1), whole_level(drawing, 2))
  for i, segment in fine {
    expect (segment.end() - fine[(i + 1) % fine.size].start).length() < 1e-12
    parent = coarse[i / count]
    in_parent = (segment.start - parent.start) / parent.span
    expect (in_parent - drawing.corners()[i % count]).length() < 1e-12
    expect segment.begins.is_near(F64(i) / F64(count * count) - 1.0, 1e-12)
  }
}
