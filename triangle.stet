// Arithmetic on the model's triangular matrix R. `root` holds its rows, each up to the diagonal.
// The last rows may be wide, and `lows` then holds their low parts, in the same order.
import math
import ./wide

// R starts below 1e162, whatever the regularization, and its columns never get longer than they
// started. This bound keeps out a damaged R that's finite now, but that a rotation could overflow.
internal const max_item = 1e200

// Whether these are the right sizes to be the low parts of the last rows of R.
internal spec fn lines_up(lows: [List<F64>], root: [List<F64>]) -> Bool {
  lows.size <= root.size and every at, row in lows { row.size == root.size - lows.size + at + 1 }
}

internal spec fn is_triangular(root: [List<F64>]) -> Bool {
  every at, row in root { row.size == at + 1 }
}

internal fn is_bounded(root: [List<F64>]) -> Bool {
  root.all(row => row.all(item => item.abs() <= max_item))
}

// The position of the row that `lows[0]` belongs to, which is also how many rows are narrow.
internal fn first_wide(root: [List<F64>], lows: [List<F64>]) -> Int { root.size - lows.size }

// Makes the rows from `from` on wide, if they aren't yet.
internal fn widen(root: [List<F64>], edit lows: List<List<F64>>, from: Int) {
  proved require is_triangular(root), lines_up(lows, root), 0 <= from <= first_wide(root, lows)
  claim lines_up(lows, root)

  lows = root[from..first_wide(root, lows)].map(row => List.filled(row.size, 0.0)) + lows
}

// Returns the product of each narrow row with the terms.
internal fn narrow_spread(root: [List<F64>], lows: [List<F64>], terms: [F64]) -> List<F64> {
  proved require lows.size <= root.size
  claim result.size == root.size - lows.size

  root[..first_wide(root, lows)].map(row => dot_overlap(row, terms))
}

// Returns the product of each wide row with the terms, which are wide too.
internal fn wide_spread(
  root: [List<F64>],
  lows: [List<F64>],
  terms: [F64],
  term_lows: [F64],
) -> List<F64> {
  require terms.size == term_lows.size == root.size
  proved require is_triangular(root), lines_up(lows, root)
  claim result.size == lows.size

  rows = root[first_wide(root, lows)..]
  List.filled_by(rows.size, at => {
    size = rows[at].size
    wide.dot(rows[at], lows[at], terms[..size], term_lows[..size])
  })
}

// Adds step × Rᵀ·spread to the sums.
internal fn add_rows(edit sums: [F64], root: [List<F64>], step: F64, spread: [F64]) {
  require sums.size == spread.size == root.size
  proved require is_triangular(root)

  for at, row in root { add_scaled(edit sums[..row.size], step * spread[at], row) }
}

// Updates narrow rows of R for new terms x, given their items of spread = R·x. Each row is rotated
// against the carried row, by the angle that clears its item of the spread. Rotations keep lengths,
// so R can't overflow. Returns √(1 + spread·spread).
internal fn shrink(edit rows: [List<F64>], spread: [F64], edit carried: [F64]) -> F64 {
  require spread.size == rows.size
  proved require every row in rows { row.size <= carried.size }
  claim every at, row in rows { row.size == (old rows)[at].size }

  var length = 1.0
  for at, cleared in spread {
    (cosine, sine) = next_angle(edit length, cleared)
    size = rows[at].size
    rotate(edit rows[at], edit carried[..size], cosine, sine)
  }

  length
}

// The same for all of R's rows from `from` on, where some are wide. The angles needn't be wide,
// since an error in one only mixes whole rows.
internal fn shrink_wide(
  edit root: [List<F64>],
  edit lows: [List<F64>],
  from: Int,
  spread: [F64],
  edit carried: [F64],
) -> F64 {
  require 0 <= from <= root.size, spread.size == root.size - from, carried.size == root.size
  proved require is_triangular(root), lines_up(lows, root)
  claim is_triangular(root) and lines_up(lows, root)

  first = first_wide(root, lows)
  start = max(from, first)
  var length = shrink(edit root[from..start], spread[..start - from], edit carried)
  var carried_lows = List.filled(carried.size, 0.0)
  for at in start..root.size {
    (cosine, sine) = next_angle(edit length, spread[at - from])
    wide.rotate(
      edit root[at],
      edit lows[at - first],
      edit carried[..at + 1],
      edit carried_lows[..at + 1],
      cosine,
      sine,
    )
  }

  length
}

// Returns the cosine and sine that turn (cleared, length) into (0, a new length).
inline fn next_angle(edit length: F64, cleared: F64) -> (F64, F64) {
  before = length
  length = before.hypot(cleared)
  (before / length, cleared / length)
}

// Multiplies all of R by `growth`.
internal fn grow(edit root: [List<F64>], edit lows: [List<F64>], growth: F64) {
  proved require is_triangular(root), lines_up(lows, root)
  claim is_triangular(root) and lines_up(lows, root)

  first = first_wide(root, lows)
  for edit row in root[..first] {
    for edit item in row { item *= growth }
  }

  // A wide row would keep the rounding of `shrink`'s cosine, so it's divided by just that number.
  for at, edit low in lows { wide.divide(edit root[first + at], edit low, 1.0 / growth) }
}

simd fn rotate(edit xs: [F64], edit ys: [F64], cosine: F64, sine: F64) {
  require xs.size == ys.size

  for at in 0..xs.size {
    (xs[at], ys[at]) = (cosine * xs[at] - sine * ys[at], cosine * ys[at] + sine * xs[at])
  }
}

internal simd fn add_scaled(edit sums: [F64], scale: F64, xs: [F64]) {
  require sums.size == xs.size

  for at in 0..xs.size { sums[at] += scale * xs[at] }
}

// The dot product, where the shorter list stands for one that goes on with zeros, as R's rows do.
internal inline fn dot_overlap(xs: [F64], ys: [F64]) -> F64 {
  size = min(xs.size, ys.size)
  math.dot(xs[..size], ys[..size])
}
