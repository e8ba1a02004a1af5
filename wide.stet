// Arithmetic with about 32 digits, on numbers that are each the sum of two F64s. A list of them is
// kept as two lists, so that the high parts can be used alone.

// `low` is what rounding has left out of `high`.
data Wide { high: F64, low: F64 }

inline fn Wide.times(self, factor: F64) -> Wide {
  Wide { high: @high * factor, low: @low.mul_add(factor, low_of_product(@high, factor)) }
}

// This finds what the sum of the high parts leaves out by Knuth's TwoSum.
inline fn Wide.plus(self, other: Wide) -> Wide {
  high = @high + other.high
  from_other = high - @high
  left_out = (@high - (high - from_other)) + (other.high - from_other)
  Wide { high, low: left_out + (@low + other.low) }
}

// The same number, with all that fits moved into `high`.
inline fn Wide.rounded(self) -> Wide {
  high = @high + @low
  Wide { high, low: @low - (high - @high) }
}

// What rounding leaves out of x × y.
internal inline fn low_of_product(x: F64, y: F64) -> F64 { x.mul_add(y, -(x * y)) }

// The dot product, which is only rounded to an F64 at the end.
internal simd fn dot(xs: [F64], x_lows: [F64], ys: [F64], y_lows: [F64]) -> F64 {
  require xs.size == x_lows.size == ys.size == y_lows.size

  // Four sums are kept side by side, so that they fill a vector.
  var highs = [0.0; 4], lows = [0.0; 4]
  for block in 0..xs.size / 4 {
    for lane in 0..4 {
      at = 4 * block + lane
      term = product(xs[at], x_lows[at], ys[at], y_lows[at])
      sum = Wide { high: highs[lane], low: lows[lane] }.plus(term)
      (highs[lane], lows[lane]) = (sum.high, sum.low)
    }
  }

  var total = Wide { high: 0.0, low: 0.0 }
  for lane in 0..4 {
    total = total.plus(Wide { high: highs[lane], low: lows[lane] })
  }

  for at in xs.size / 4 * 4..xs.size {
    total = total.plus(product(xs[at], x_lows[at], ys[at], y_lows[at]))
  }

  total.rounded().high
}

inline fn product(x: F64, x_low: F64, y: F64, y_low: F64) -> Wide {
  most = Wide { high: x, low: x_low }.times(y)
  Wide { high: most.high, low: x.mul_add(y_low, most.low) }
}

internal simd fn divide(edit xs: [F64], edit lows: [F64], divisor: F64) {
  require xs.size == lows.size

  for at in 0..xs.size {
    high = xs[at] / divisor
    remainder = high.mul_add(-divisor, xs[at]) + lows[at]
    x = Wide { high, low: remainder / divisor }.rounded()
    (xs[at], lows[at]) = (x.high, x.low)
  }
}

// Turns each pair (x, y) by an angle.
internal simd fn rotate(
  edit xs: [F64],
  edit x_lows: [F64],
  edit ys: [F64],
  edit y_lows: [F64],
  cosine: F64,
  sine: F64,
) {
  require xs.size == x_lows.size == ys.size == y_lows.size

  for at in 0..xs.size {
    x = Wide { high: xs[at], low: x_lows[at] }
    y = Wide { high: ys[at], low: y_lows[at] }
    new_x = x.times(cosine).plus(y.times(-sine)).rounded()
    new_y = y.times(cosine).plus(x.times(sine)).rounded()
    (xs[at], x_lows[at], ys[at], y_lows[at]) = (new_x.high, new_x.low, new_y.high, new_y.low)
  }
}
