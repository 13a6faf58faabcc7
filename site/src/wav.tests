import codec

test "a file has the usual header, and its largest sample is 1 dB under full scale" {
  samples: List<F32> = [0.0, 0.125, -0.25, 0.0625]
  expect file_of(samples, 48_000).map(it => codec.hex(it))
    == "524946462c00000057415645666d7420100000000100020080bb000000ee0200040010006461746108000000"
      + "00000a39ec8d851c"
}

test "silence gives no file" {
  samples: List<F32> = [0.0, 1e-9, -1e-9, 0.0]
  expect file_of(samples, 48_000) is none and file_of(samples[..0], 48_000) is none
}

test "quiet or loud, a sound's peak is 0.891 of full scale" (
  first: i16,
  rest: List<i16>,
  gain: u8,
) {
  samples = ([first] + rest).map(it => F32(F64(it) * (F64(gain) / 16.0 - 12.0).exp2()))
  peak = normalized(samples).map(levels => levels.map(it => Int(it).abs()).max() else 0)
  expect peak == if samples.all(it => it == 0.0) { none } else { some(29_204) }
}
