// Moves a list of numbers to where arithmetic on them neither overflows nor underflows.

// A product of three numbers of this size still fits in an F64, and one that's multiplied by the
// smallest F64 still has all its digits.
const target_exponent = 300

// Multiplies the numbers by the power of two that brings the largest near 2^300, which doesn't
// round. Returns the exponent that `ldexp` needs to undo that.
internal fn rescale(edit numbers: [F64]) -> Int {
  var largest = 0.0
  for number in numbers { largest = max(largest, number.abs()) }
  (_, exponent) = largest.frexp()
  for edit number in numbers { number = number.ldexp(target_exponent - exponent) }

  exponent - target_exponent
}
