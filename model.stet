// A ridge regression that's updated one reward at a time.
//
// Its inputs, called terms here, are the products of each of [1, option…] with each of
// [1, situation…]. Without the products, it would rank options the same way in every situation.
//
// With A = regularization·I + Σ freshness·x·xᵀ over the terms x that it has learned from, the
// weights are A⁻¹·Σ freshness·reward·x, and the uncertainty at x is √(xᵀ·A⁻¹·x). The model keeps a
// triangular R with Rᵀ·R = A⁻¹, and updates it by rotations, as in inverse QR recursive least
// squares. Updating A⁻¹ itself would cost the same, but rounding can then make a variance negative.
//
// If a term nearly follows from earlier ones, as with one-hot options, its row of R stays large
// while that row's product with x all but cancels. What rounding leaves of the product moves the
// weights in a way that no reward corrects, and it shows in options that haven't been tried. So
// once that could matter, the rows from there on are made wide, which doubles their digits.
import bytes { Bytes }
import json { Json }
import math
import ./scaling
import ./triangle { add_scaled, dot_overlap, is_triangular, lines_up }
import ./wide

// Memory runs out long before this limit, where the model would take a petabyte.
pub type FeatureCount = Int where 0 <= it < 1 << 24

// An item of R that's this small, both outright and as a share of the size that R started at, is
// far below an estimate's rounding, for the constant and for the largest features.
const negligible = 1e-100

// A row is widened at this risk, as `widen` works it out. A lower one slows ordinary runs, and at
// 1e7 some worlds of test/exact_fit.stet come near to being 0.001 off.
const max_risk = 2e6

// A fade by less than this leaves too little of the rewards to need wide rows.
const hard_keep = 1e-3

pub data Estimate {
  // The reward that the fit predicts.
  expected: F64,
  // Shrinks as rewards arrive for similar features. It's the prediction's standard deviation if
  // the rewards' noise has a standard deviation of 1.
  uncertainty: F64,
}

pub type Model {
  pub readonly situation_size: FeatureCount,
  pub readonly option_size: FeatureCount,
  // How many rewards it has learned from.
  pub readonly observations: Int,
  // There's a block for each of [1, option…], with a weight for each of [1, situation…].
  weights: List<F64>,
  // The rows of R, each up to the diagonal.
  root: List<List<F64>>,
  // The low parts of the rows that are wide. It lines up with the end of `root`.
  lows: List<List<F64>> = [],
}
  claim @weights.size == (@situation_size + 1) * (@option_size + 1) and @root.size == @weights.size
  claim is_triangular(@root)
  claim lines_up(@lows, @root)
  claim every weight in @weights { weight.is_finite() }

  // The prover can't follow R's size through `hypot`. A reader checks these claims like the others.
  tested claim every row in @root {
    every item in row { item.abs() <= triangle.max_item }
  }

  tested claim every row in @lows {
    every item in row { item.abs() <= triangle.max_item }
  }

pub Model is Json { omits_defaults = true }
pub Model is Bytes

pub fn Model.new(
  situation_size: FeatureCount,
  option_size: FeatureCount,
  regularization: F64,
) -> Model {
  require regularization > 0.0
  claim result.situation_size == situation_size and result.option_size == option_size
  claim result.observations == 0

  size = (situation_size + 1) * (option_size + 1)
  diagonal = 1.0 / regularization.sqrt()
  Model {
    situation_size,
    option_size,
    observations: 0,
    weights: List.filled(size, 0.0),
    root: List.filled_by(size, row => {
      List.filled_by(row + 1, column => if column == row { diagonal } else { 0.0 })
    }),
  }
}

// The model with a situation filled in, which leaves a function of the option alone. The work that
// grows with the square of the model's size is then done once, however many options there are.
pub type Outlook { weights: List<F64>, columns: List<List<F64>> }
  claim @weights.size == @columns.size > 0
  claim every column in @columns { column.size <= @columns[0].size }

pub spec fn Outlook.option_size(self) -> Int { @weights.size - 1 }

pub fn Model.outlook(self, situation: [F64]) -> Outlook {
  require situation.size == @situation_size
  claim result.option_size() == @option_size

  factors = with_constant(situation)
  var weights = List<F64>(), columns = List<List<F64>>()
  for block in 0..@option_size + 1 {
    start = block * factors.size
    weights.push(dot_overlap(@weights[start..], factors))

    // R is triangular, so the rows above this block would add only zeros, and are left out.
    columns.push(@root[start..].map(row => dot_overlap(row[start..], factors)))
  }

  Outlook { weights, columns }
}

pub fn Outlook.estimate(self, option: [F64]) -> Estimate {
  proved require option.size == @option_size()
  claim not (result.uncertainty < 0.0)

  var expected = @weights[0], spread = copy @columns[0]
  for at, feature in option {
    if feature == 0.0 { continue }  // Most of a one-hot option's features are 0.
    column = @columns[at + 1]
    expected += feature * @weights[at + 1]
    add_scaled(edit spread[spread.size - column.size..], feature, column)
  }

  Estimate { expected, uncertainty: math.dot(spread, spread).sqrt() }
}

// The reward's squared error counts by its freshness, and `regularization` is the one that the
// model was made with. Returns false, and changes nothing, if the new fit would overflow.
pub fn Model.learn(
  edit self,
  situation: [F64],
  option: [F64],
  reward: F64,
  freshness: F64,
  regularization: F64,
) -> Bool {
  require situation.size == @situation_size, option.size == @option_size
  claim @situation_size == old @situation_size and @option_size == old @option_size
  claim if result { @observations == old @observations + 1 } else { identical(self, old self) }
  claim if freshness == 0.0 { result and @has_fit_of(old self) }

  if freshness == 0.0 {
    @observations += 1
    return true
  }

  // Scaling the terms and the reward by √freshness scales their squared error by the freshness.
  scale = freshness.sqrt()
  (xs, ys) = (with_constant(option), with_constant(situation))
  terms = products(xs, ys, (x, y) => x * y * scale)
  error = scale * reward - math.dot(@weights, terms)
  is_learned = if @lows.is_empty() {
    @learn_narrow(triangle.narrow_spread(@root, @lows, terms), error)
  } else {
    @learn_wide(@wide_spread(xs, ys, scale, terms), error)
  }

  if not is_learned { return false }
  @observations += 1
  @widen(terms, regularization)
  true
}

// Learns from a prediction's error, given spread = R·x for its terms x, if no row is wide.
fn Model.learn_narrow(edit self, spread: [F64], error: F64) -> Bool {
  require spread.size == @root.size
  claim identical(self, Model { ..old self, weights: @weights, root: @root })
  claim result or identical(self, old self)

  step = step_for(error, spread) else return false
  var weights = copy @weights
  triangle.add_rows(edit weights, @root, step, spread)
  if not are_finite(weights) { return false }

  @weights = weights
  var carried = List.filled(spread.size, 0.0)
  _ = triangle.shrink(edit @root, spread, edit carried)
  true
}

// The same with wide rows, where the weights can be large and nearly cancel. So the rows' changes
// are added up first, and each weight is only rounded once.
fn Model.learn_wide(edit self, spread: [F64], error: F64) -> Bool {
  require spread.size == @root.size
  claim identical(self, Model { ..old self, weights: @weights, root: @root, lows: @lows })
  claim result or identical(self, old self)

  step = step_for(error, spread) else return false
  var changes = List.filled(spread.size, 0.0)
  triangle.add_rows(edit changes, @root, step, spread)
  var weights = copy @weights
  add_scaled(edit weights, 1.0, changes)
  if not are_finite(weights) { return false }

  @weights = weights
  var carried = List.filled(spread.size, 0.0)
  _ = triangle.shrink_wide(edit @root, edit @lows, 0, spread, edit carried)
  true
}

// How far the weights move along Rᵀ·spread. It's none if the error's variance overflows.
fn step_for(error: F64, spread: [F64]) -> F64? {
  variance = 1.0 + math.dot(spread, spread)
  if variance.is_finite() { error / variance } else { none }
}

// Returns R·x for the terms x, which are the scaled products of `xs` and `ys`. A wide row is
// multiplied by products that haven't been rounded, and only then scaled.
fn Model.wide_spread(self, xs: [F64], ys: [F64], scale: F64, terms: [F64]) -> List<F64> {
  require xs.size == @option_size + 1, ys.size == @situation_size + 1
  claim result.size == @root.size

  highs = products(xs, ys, (x, y) => x * y)
  lows = products(xs, ys, wide.low_of_product)
  var spread = triangle.narrow_spread(@root, @lows, terms)
  for item in triangle.wide_spread(@root, @lows, highs, lows) { spread.push(scale * item) }
  spread
}

// Widens the rows from the first whose rounding could show in an estimate. A row's last product
// with the terms says how much has to cancel. After n rewards the row has been rounded about √n
// times as much as by one, and each reward has moved the weights by that error, along the row.
fn Model.widen(edit self, terms: [F64], regularization: F64) {
  require terms.size == @root.size
  claim identical(self, Model { ..old self, lows: @lows })

  // R's first item is 1 / √(regularization + total freshness), so n leaves out what has faded.
  n = min(F64(@observations), @root[0][0].powi(-2))
  buildup = n * n.sqrt()
  for at in 0..triangle.first_wide(@root, @lows) {
    row = @root[at]
    risk = buildup * (row[at] * terms[at]).abs()

    // A row's length is at most 1 / √regularization, so most rows needn't be measured.
    if risk > max_risk and risk * (regularization * math.dot(row, row)).sqrt() > max_risk {
      triangle.widen(@root, edit @lows, from: at)
      return
    }
  }
}

// Whether the two give the same estimates, because they have the same weights and the same R.
pub spec fn Model.has_fit_of(self, other: Model) -> Bool {
  identical(@weights, other.weights)
    and identical(@root, other.root)
    and identical(@lows, other.lows)
}

// Multiplies the freshness of every reward by `keep`. Returns false, and changes nothing, if the
// new fit would overflow.
pub fn Model.fade(edit self, keep: F64, regularization: F64) -> Bool {
  require 0.0 <= keep < 1.0, regularization > 0.0
  claim @situation_size == old @situation_size and @option_size == old @option_size
  claim @observations == old @observations
  claim result or identical(self, old self)
  claim if keep == 0.0 {
    result and @has_fit_of(Model(@situation_size, @option_size, regularization))
  }

  if keep == 0.0 {
    self = Model {
      ..Model(@situation_size, @option_size, regularization),
      observations: @observations,
    }

    return true
  }

  // A hard fade drops the low parts, since `regularize_wide` would leave only rounding.
  var weights = copy @weights, root = @root
  var lows: List<List<F64>> = if keep < hard_keep { [] } else { @lows }

  // Dividing R by √keep fades all of A, so the regularization that it lost is then put back. This
  // way of writing 1 / √keep rounds as `shrink` does, so that an uncertainty which is already at
  // its limit doesn't creep up when `keep` is near 1.
  lost = (1.0 - keep).sqrt()
  triangle.grow(edit root, edit lows, 1.0.hypot(lost / keep.sqrt()))
  regularize(edit weights, edit root, edit lows, pull: lost * regularization.sqrt())
  prune(edit weights, edit root, edit lows, regularization)
  if not are_finite(weights) or not triangle.is_bounded(root) { return false }

  @weights = weights
  @root = root
  @lows = lows
  true
}

// Adds pull² to each term's regularization, by learning a reward of 0 for terms that are all 0
// except that one, which is `pull`.
fn regularize(edit weights: [F64], edit root: [List<F64>], edit lows: [List<F64>], pull: F64) {
  proved require weights.size == root.size, is_triangular(root), lines_up(lows, root)
  claim is_triangular(root) and lines_up(lows, root)

  // The weights can grow a lot on the way.
  exponent = scaling.rescale(edit weights)
  if lows.is_empty() {
    regularize_narrow(edit weights, edit root, pull)
  } else {
    regularize_wide(edit weights, edit root, edit lows, pull)
  }

  for edit weight in weights { weight = weight.ldexp(exponent) }
}

// Learning in the usual way would find the term's own weight and column of R by subtraction, which
// leaves nothing but rounding after a hard fade. The rotations turn (spread, 1) into (0, length),
// so they turn the column (spread / pull, 0) into the same rows as (0, -1 / pull), which needs
// none.
fn regularize_narrow(edit weights: [F64], edit root: [List<F64>], pull: F64) {
  proved require weights.size == root.size, is_triangular(root)
  claim is_triangular(root)

  for term in 0..weights.size {
    spread = root[term..].map(row => pull * row[term])
    for edit row in root[term..] { row[term] = 0.0 }
    var carried = List.filled(root.size, 0.0)
    carried[term] = -1.0 / pull
    length = triangle.shrink(edit root[term..], spread, edit carried)

    // The rest of the carried row is now Rᵀ·spread / length, which is the way that the weights
    // move.
    weight = weights[term]
    add_scaled(edit weights, -weight * (pull / length), carried)
    weights[term] = weight / length / length
  }
}

// The shortcut above only holds to an F64's digits, so this learns in the usual way. As in
// `learn_wide`, the changes are added up first, and each weight is only rounded once.
fn regularize_wide(edit weights: [F64], edit root: [List<F64>], edit lows: [List<F64>], pull: F64) {
  proved require weights.size == root.size, is_triangular(root), lines_up(lows, root)
  claim is_triangular(root) and lines_up(lows, root)

  var changes = List.filled(weights.size, 0.0)
  for term in 0..weights.size {
    spread = root[term..].map(row => pull * row[term])
    var carried = List.filled(root.size, 0.0)
    length = triangle.shrink_wide(edit root, edit lows, term, spread, edit carried)
    weight = weights[term] + changes[term]
    add_scaled(edit changes, -weight * (pull / length), carried)
  }

  add_scaled(edit weights, 1.0, changes)
}

// What's left of a feature that's no longer seen would end up as subnormal numbers, which round
// back to themselves and make every call many times slower.
fn prune(edit weights: [F64], edit root: [List<F64>], edit lows: [List<F64>], regularization: F64) {
  proved require is_triangular(root), lines_up(lows, root)
  claim is_triangular(root) and lines_up(lows, root)

  drop_below(edit weights, F64.smallest_normal())
  smallest = negligible / max(1.0, regularization.sqrt())
  for edit row in root { drop_below(edit row, smallest) }
  for edit row in lows { drop_below(edit row, smallest) }
}

fn drop_below(edit numbers: [F64], smallest: F64) {
  for edit number in numbers {
    if number.abs() < smallest { number = 0.0 }
  }
}

fn are_finite(weights: [F64]) -> Bool { weights.all(weight => weight.is_finite()) }

fn products(xs: [F64], ys: [F64], times: fn(F64, F64) -> F64) -> List<F64> {
  require xs.size <= 1 << 24, ys.size <= 1 << 24
  claim result.size == xs.size * ys.size

  var all = List<F64>()
  all.reserve(xs.size * ys.size)
  for x in xs {
    for y in ys { all.push(times(x, y)) }
  }

  all
}

fn with_constant(features: [F64]) -> List<F64> { [1.0] + features }
