import ./helpers { bends_at, drawing_of, koch }

test "three bends make four segments, which run from (0, 0) to (1, 0)" {
  drawing = drawing_of([(75, 0), (150, 75), (225, -75)])
  expect drawing.segment_count() == 4
  expect drawing.corners().map(it => it.x) == [0.0, 0.25, 0.5, 0.75, 1.0]
  expect drawing.spans().map(it => it.y) == [0.0, 0.25, -0.5, 0.25]
  expect koch().spans().all(it => it.length().is_near(1.0 / 3.0, 0.002))
}

test "a drawing has from two to seven bends" {
  row = List.filled_by(8, i => Bend { x: 100 + 20 * i, y: 0 })
  expect Drawing(row[..1]) fails Flaw.too_few
  expect Drawing(row[..2]).segment_count() == 3
  expect Drawing(row[..7]).segment_count() == 8
  expect Drawing(row) fails Flaw.too_many
}

test "a segment is from 20 to 220 long" {
  expect Drawing(bends_at([(220, 0), (240, 0)])).segment_count() == 3
  expect Drawing(bends_at([(220, 0), (239, 0)])) fails Flaw.too_close
  expect Drawing(bends_at([(40, 0), (79, 0)])) fails Flaw.too_long
}

test "a coast that would fill the plane is refused" {
  expect Drawing(bends_at([(100, 90), (200, -90)])) fails Flaw.too_wild
}

test "a point outside the paper gives a bend at its edge" {
  expect Bend.near(Point { x: 7.0, y: -7.0 }) == Bend { x: 300, y: -110 }
}
