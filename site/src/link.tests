import ./helpers { AnyDrawing }

test "every drawing reads back from its link" (sample: AnyDrawing) {
  expect parse(write(sample.drawing())) == sample.drawing()
}

test "a damaged link isn't a drawing" {
  expect parse(each("", "100_0_150", "100_0_150_x", "100_0_150_111", "-1_50_150_0", "100_0_100_0"))
    is none
}
