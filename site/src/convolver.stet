// Gives a sound its echo in both ears, a stretch at a time, as a ConvolverNode does for the
// speakers. It multiplies spectra, with the left ear as the real part and the right as the
// imaginary one.
import math { tau }

// Complex numbers, kept as two lists of plain floats since a page is much quicker with those.
data Signal { xs: List<F64>, ys: List<F64> }

pub type Convolver {
  // The longest stretch whose echo fits in one transform.
  pub readonly longest_stretch: Int,
  turns: Signal,
  response: Signal,
}

pub fn Convolver.new(left: [F64], right: [F64]) -> Convolver {
  require left.size == right.size

  var size = 1024
  while 2 * size < 3 * left.size { size *= 2 }
  angles = List.filled_by(size / 2, index => -tau * F64(index) / F64(size))
  turns = Signal { xs: angles.map(it => it.cos()), ys: angles.map(it => it.sin()) }
  var response = Signal { xs: padded(left, size), ys: padded(right, size) }
  response.transform(turns)
  Convolver { longest_stretch: size - left.size, turns, response }
}

// The left and the right echo of a stretch, from its start until they have died away.
pub fn Convolver.echoes(self, stretch: [F64]) -> (List<F64>, List<F64>) {
  require stretch.size <= @longest_stretch

  size = @response.xs.size
  var signal = Signal { xs: padded(stretch, size), ys: List.filled(size, 0.0) }
  signal.transform(@turns)
  for index in 0..size {
    (x, y) = (signal.xs[index] / F64(size), signal.ys[index] / F64(size))
    signal.xs[index] = x * @response.xs[index] - y * @response.ys[index]
    signal.ys[index] = x * @response.ys[index] + y * @response.xs[index]
  }

  signal.transform_back(@turns)
  (signal.xs, signal.ys)
}

fn padded(samples: [F64], size: Size) -> List<F64> {
  var longer = samples.list()
  longer.grow_by(size - samples.size, 0.0)
  longer
}

// The fast Fourier transform. It leaves the frequencies shuffled, which multiplying doesn't mind.
fn Signal.transform(edit self, turns: Signal) {
  var half = @xs.size / 2, stride = 1
  while half >= 1 {
    for start in 0..@xs.size by 2 * half {
      for offset in 0..half {
        (low, high, turn) = (start + offset, start + offset + half, offset * stride)
        (x, y) = (@xs[low] - @xs[high], @ys[low] - @ys[high])
        @xs[low] += @xs[high]
        @ys[low] += @ys[high]
        @xs[high] = x * turns.xs[turn] - y * turns.ys[turn]
        @ys[high] = x * turns.ys[turn] + y * turns.xs[turn]
      }
    }

    (half, stride) = (half / 2, stride * 2)
  }
}

// Undoes `transform`, apart from a factor of the size.
fn Signal.transform_back(edit self, turns: Signal) {
  var half = 1, stride = @xs.size / 2
  while stride >= 1 {
    for start in 0..@xs.size by 2 * half {
      for offset in 0..half {
        (low, high, turn) = (start + offset, start + offset + half, offset * stride)
        x = @xs[high] * turns.xs[turn] + @ys[high] * turns.ys[turn]
        y = @ys[high] * turns.xs[turn] - @xs[high] * turns.ys[turn]
        @xs[high] = @xs[low] - x
        @ys[high] = @ys[low] - y
        @xs[low] += x
        @ys[low] += y
      }
    }

    (half, stride) = (half * 2, stride / 2)
  }
}
