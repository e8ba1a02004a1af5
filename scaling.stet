// Moves numbers to where arithmetic on them neither overflows nor underflows.

// A product of three numbers of this size still fits in an F64, and one that's multiplied by the
// smallest F64 still has all its digits.
const target_exponent = 300

// Multiplies the numbers by the power of two that brings the largest near 2^300, which doesn't
// round. Returns the exponent that `ldexp` needs to undo that.
internal fn rescale(edit numbers: [F64]) -> Int {
  var largest = 0.0
  for number in numbers { largest = max(largest, number.abs()) }
  (_, exponent) = largest.frexp()
  for edit number in numbers { number = number.ldexp(target_exponent - exponent) }

  exponent - target_exponent
}

// Returns a power of two near `size`, so that dividing by it doesn't round. It's never subnormal
// or 0.
internal fn unit_near(size: F64) -> F64 {
  (_, exponent) = max(size, F64.smallest_normal()).frexp()
  0.5.ldexp(exponent)
}
