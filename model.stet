// A ridge regression that's updated one reward at a time.
//
// Its inputs, called terms here, are the products of each of [1, option…] with each of
// [1, situation…]. Without the products, it would rank options the same way in every situation.
//
// With A = regularization·I + Σ x·xᵀ over the terms x that it has learned from, the weights are
// A⁻¹·Σ reward·x, and the uncertainty at x is √(xᵀ·A⁻¹·x). The model keeps a triangular R with
// Rᵀ·R = A⁻¹, and updates it by rotations, as in inverse QR recursive least squares. Updating A⁻¹
// itself would cost the same, but rounding can then make a variance negative.
import bytes { Bytes }
import json { Json }
import math

// Memory runs out long before this limit, where the model would take a petabyte.
pub type FeatureCount = Int where 0 <= it < 1 << 24

pub data Estimate {
  // The reward that the fit predicts.
  expected: F64,
  // Shrinks as rewards arrive for similar features. It's the prediction's standard deviation if
  // the rewards' noise has a standard deviation of 1.
  uncertainty: F64,
}

pub type Model {
  pub readonly situation_size: FeatureCount,
  pub readonly option_size: FeatureCount,
  // How many rewards it has learned from.
  pub readonly observations: Int,
  // There's a block for each of [1, option…], with a weight for each of [1, situation…].
  weights: List<F64>,
  // The rows of R, each up to the diagonal.
  root: List<List<F64>>,
}
  claim @weights.size == (@situation_size + 1) * (@option_size + 1) and @root.size == @weights.size
  claim every at, row in @root { row.size == at + 1 }
  claim every weight in @weights { weight.is_finite() }

  // R starts below 1e162, whatever the regularization, and its columns never get longer. The prover
  // can't follow that through `hypot`. A reader checks this claim like the others, and the bound
  // keeps out a damaged R that's finite now, but that a rotation could overflow.
  tested claim every row in @root {
    every item in row { item.abs() <= 1e200 }
  }

pub Model is Json, Bytes

pub fn Model.new(
  situation_size: FeatureCount,
  option_size: FeatureCount,
  regularization: F64,
) -> Model {
  require regularization > 0.0
  claim result.situation_size == situation_size and result.option_size == option_size
  claim result.observations == 0

  size = (situation_size + 1) * (option_size + 1)
  diagonal = 1.0 / regularization.sqrt()
  Model {
    situation_size,
    option_size,
    observations: 0,
    weights: List.filled(size, 0.0),
    root: List.filled_by(size, row => {
      List.filled_by(row + 1, column => if column == row { diagonal } else { 0.0 })
    }),
  }
}

// The model with a situation filled in, which leaves a function of the option alone. The work that
// grows with the square of the model's size is then done once, however many options there are.
pub type Outlook { weights: List<F64>, columns: List<List<F64>> }
  claim @weights.size == @columns.size > 0
  claim every column in @columns { column.size <= @columns[0].size }

pub spec fn Outlook.option_size(self) -> Int { @weights.size - 1 }

pub fn Model.outlook(self, situation: [F64]) -> Outlook {
  require situation.size == @situation_size
  claim result.option_size() == @option_size

  factors = with_constant(situation)
  var weights = List<F64>(), columns = List<List<F64>>()
  for block in 0..@option_size + 1 {
    start = block * factors.size
    weights.push(dot_overlap(@weights[start..], factors))

    // R is triangular, so the rows above this block would add only zeros, and are left out.
    columns.push(@root[start..].map(row => dot_overlap(row[start..], factors)))
  }

  Outlook { weights, columns }
}

pub fn Outlook.estimate(self, option: [F64]) -> Estimate {
  proved require option.size == @option_size()
  claim not (result.uncertainty < 0.0)

  var expected = @weights[0], spread = copy @columns[0]
  for at, feature in option {
    if feature == 0.0 { continue }  // Most of a one-hot option's features are 0.
    column = @columns[at + 1]
    expected += feature * @weights[at + 1]
    add_scaled(edit spread[spread.size - column.size..], feature, column)
  }

  Estimate { expected, uncertainty: math.dot(spread, spread).sqrt() }
}

// Returns false, and changes nothing, if the new fit would overflow.
pub fn Model.learn(edit self, situation: [F64], option: [F64], reward: F64) -> Bool {
  require situation.size == @situation_size, option.size == @option_size
  claim @situation_size == old @situation_size and @option_size == old @option_size
  claim if result { @observations == old @observations + 1 } else { identical(self, old self) }

  terms = products(with_constant(option), with_constant(situation))
  spread = @root.map(row => dot_overlap(row, terms))
  variance = 1.0 + math.dot(spread, spread)
  step = (reward - math.dot(@weights, terms)) / variance

  var weights = copy @weights
  for at, row in @root { add_scaled(edit weights[..row.size], step * spread[at], row) }
  if not variance.is_finite() or not weights.all(weight => weight.is_finite()) { return false }

  @weights = weights
  shrink(edit @root, spread)
  @observations += 1
  true
}

// Updates R for new terms x, given spread = R·x. Each row is rotated against a carried row, by the
// angle that clears its item of the spread. Rotations keep lengths, so R can't overflow.
fn shrink(edit root: [List<F64>], spread: [F64]) {
  require spread.size == root.size
  proved require every at, row in root { row.size == at + 1 }
  claim every at, row in root { row.size == (old root)[at].size }

  var carried = List.filled(root.size, 0.0), length = 1.0
  for at, cleared in spread {
    new_length = length.hypot(cleared)
    rotate(edit root[at], edit carried[..=at], length / new_length, cleared / new_length)
    length = new_length
  }
}

simd fn rotate(edit xs: [F64], edit ys: [F64], cosine: F64, sine: F64) {
  require xs.size == ys.size

  for at in 0..xs.size {
    (xs[at], ys[at]) = (cosine * xs[at] - sine * ys[at], cosine * ys[at] + sine * xs[at])
  }
}

simd fn add_scaled(edit sums: [F64], scale: F64, xs: [F64]) {
  require sums.size == xs.size

  for at in 0..xs.size { sums[at] += scale * xs[at] }
}

// The dot product, where the shorter list stands for one that goes on with zeros, as R's rows do.
inline fn dot_overlap(xs: [F64], ys: [F64]) -> F64 {
  size = min(xs.size, ys.size)
  math.dot(xs[..size], ys[..size])
}

fn products(xs: [F64], ys: [F64]) -> List<F64> {
  claim result.size == xs.size * ys.size

  var all = List<F64>()
  for x in xs {
    for y in ys { all.push(x * y) }
  }

  all
}

fn with_constant(features: [F64]) -> List<F64> { [1.0] + features }
