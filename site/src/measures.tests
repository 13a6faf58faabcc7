import ./helpers { drawing_of, koch }

test "Koch's coast has a dimension of 1.26, and a straight one has 1" {
  expect dimension(koch()).to_fixed(2) == "1.26"
  expect dimension(drawing_of([(100, 0), (200, 0)])).to_fixed(2) == "1.00"
}

test "a smaller ruler finds a longer coast" {
  // These four segments are each 125 long, which is 5/12 of the whole.
  teeth = drawing_of([(75, 100), (150, 0), (225, 100)])
  expect ruler_meters(teeth, 0.0).round() == 416_667.0
  expect coast_meters(teeth, 0.0).round() == 5_000_000.0
  expect ruler_meters(teeth, 2.0).round() == 173_611.0
  expect coast_meters(teeth, 2.0).round() == 8_333_333.0
}
