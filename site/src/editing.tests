import ./helpers { bends_at, drawing_of, koch, ramp }

fn at(x: F64, y: F64) -> Point { Point { x, y } / 300.0 }

test "a bend moves to where it's put" {
  expect with_bend_moved(koch(), 1, at(140.0, -30.0))
    == (drawing_of([(100, 0), (140, -30), (200, 0)]), none)
}

test "a bend that's dragged onto its neighbor stops short of it" {
  (moved, obstacle) = with_bend_moved(koch(), 2, at(900.0, 0.0))
  expect moved.bends[2] == Bend { x: 280, y: 0 } and obstacle == :too_close
}

test "a new bend joins the nearest segment" {
  expect with_bend_at(koch(), at(250.0, -30.0)).bends
    == bends_at([(100, 0), (150, 87), (200, 0), (250, -30)])
  expect with_bend_at(koch(), at(40.0, 20.0)).bends[0] == Bend { x: 40, y: 20 }
  expect with_extra_bend(ramp()).bends[2] == Bend { x: 210, y: 34 }
}

test "bends can be removed until two are left" {
  expect without_bend(koch(), 0).bends == bends_at([(150, 87), (200, 0)])
  expect without_bend(without_bend(koch(), 0), 0) fails Flaw.too_few
}

test "only a bend that's close by is picked" {
  expect bend_near(koch(), at(195.0, 5.0), 0.05) == 2
  expect bend_near(koch(), at(150.0, 0.0), 0.05) is none
}
