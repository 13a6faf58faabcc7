test "each ear's echo is the sum of its impulse, delayed and scaled by every sample" (
  impulse: List<(i8, i8)>,
  sound: List<i8>,
  delay: u8,
) {
  // The sound ends where the longest stretch does, so an echo that wrapped round would show.
  (left, right) = (impulse.map(it => F64(it.0)), impulse.map(it => F64(it.1)))
  convolver = Convolver(left, right)
  start = max(convolver.longest_stretch - sound.size - Int(delay) % 2, 0)
  stretch = (List.filled(start, 0.0) + sound.map(it => F64(it)))
  echoes = convolver.echoes(stretch)
  for (ear, echo) in [(left, echoes.0), (right, echoes.1)] {
    var sums = List.filled(echo.size, 0.0)
    for at in start..stretch.size {
      for later, strength in ear { sums[at + later] += stretch[at] * strength }
    }

    for at, sum in sums { expect echo[at].is_near(sum, 1e-6) }
  }
}
