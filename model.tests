import random
import ./plain { Sample }

test "one reward moves the fit as far as it does by hand" {
  var model = Model(0, 0, 4.0)
  expect model.outlook([]).estimate([]) == Estimate { expected: 0.0, uncertainty: 0.5 }
  expect model.learn([], [], 10.0, freshness: 1.0, regularization: 4.0)
  estimate = model.outlook([]).estimate([])
  expect estimate.expected.is_near(10.0 / 5.0, 1e-15)
  expect estimate.uncertainty.is_near((1.0 / 5.0).sqrt(), 1e-15)
}

// Makes some of the last rows wide, from none to all, which otherwise takes a long run.
fn Model.widen_some(edit self, edit rng: random.Rng) {
  narrow = triangle.first_wide(@root, @lows)
  first = if rng.chance(0.5) { narrow } else { rng.below(narrow + 1) }
  triangle.widen(@root, edit @lows, first)
}

// A third of them are 0, since the model has a shortcut for those.
fn features(edit rng: random.Rng, size: Size) -> List<F64> {
  List.filled_by(size, _ => if rng.below(3) == 0 { 0.0 } else { 2.0 * rng.normal() })
}

test "it agrees with the textbook fit after every reward" {
  situation_size = each(0, 1, 4)
  option_size = each(0, 1, 3)
  regularization = each(0.01, 1.0, 30.0)
  has_wide_rows = each(false, true)
  var rng = random.new(7), samples = List<Sample>()
  var model = Model(situation_size, option_size, regularization)
  for _ in 0..30 {
    situation = features(edit rng, situation_size)
    option = features(edit rng, option_size)
    estimate = model.outlook(situation).estimate(option)
    (expected, uncertainty) = plain.estimate(samples, regularization, situation, option)
    expect (estimate.expected - expected).abs() < 1e-8
    expect (estimate.uncertainty - uncertainty).abs() < 1e-8

    reward = 5.0 * rng.normal()
    if has_wide_rows { model.widen_some(edit rng) }
    expect model.learn(situation, option, reward, freshness: 1.0, regularization: regularization)
    samples.push(Sample { situation, option, reward })
  }
}

// The one-hot features add up to the constant term, so only the regularization keeps A invertible.
test "it stays accurate with a feature in the billions, beside redundant ones" {
  var rng = random.new(3), model = Model(1, 2, 1e-6)
  for _ in 0..5000 {
    bytes = 4e9 * rng.float()
    expect model.learn([bytes], [1.0, 0.0], 1.0 + bytes / 1e9, freshness: 1.0, regularization: 1e-6)
    expect model.learn([bytes], [0.0, 1.0], 5.0 - bytes / 1e9, freshness: 1.0, regularization: 1e-6)
  }

  outlook = model.outlook([3e9])
  expect (outlook.estimate([1.0, 0.0]).expected - 4.0).abs() < 1e-6
  expect (outlook.estimate([0.0, 1.0]).expected - 2.0).abs() < 1e-6

  // For a line through n evenly spread points, it's √(1.75 / n) at three quarters of their range.
  expect (outlook.estimate([1.0, 0.0]).uncertainty - (1.75 / 5000.0).sqrt()).abs() < 5e-4
}

test "an update that would overflow changes nothing" {
  var model = Model(1, 0, 1.0)
  expect model.learn([1.0], [], F64.max_value(), freshness: 1.0, regularization: 1.0)
  before = model
  expect not model.learn([1.0], [], -F64.max_value(), freshness: 1.0, regularization: 1.0)
  expect not model.learn([1e200], [], 1.0, freshness: 1.0, regularization: 1.0)
  expect model == before

  // Here only the variance overflows, and the reward would be accepted but not learned from.
  var fresh = Model(1, 0, 1.0)
  expect not fresh.learn([1e200], [], 1.0, freshness: 1.0, regularization: 1.0)
}

// Any finite size, with the extremes as common as the middle.
fn wild(edit rng: random.Rng) -> F64 {
  size = [0.0, 5e-324, 1.0, F64.max_value(), 10.0.powi(rng.between(-300, 300))][rng.below(5)]
  if rng.chance(0.5) { size } else { -size }
}

test "no finite input puts a NaN or an infinity in the model, or makes R grow" (
  seed: Int,
  has_wide_rows: Bool,
) {
  var rng = random.new(seed)
  regularization = max(wild(edit rng).abs(), 5e-324)
  var model = Model(1, 1, regularization)
  for _ in 0..30 {
    if has_wide_rows { model.widen_some(edit rng) }
    before = model
    if not model.learn([wild(edit rng)], [wild(edit rng)], wild(edit rng), 1.0, regularization) {
      expect model == before
    }

    expect model.weights.all(weight => weight.is_finite())
    expect model.root.all(row => row.all(item => item.abs() * regularization.sqrt() < 1.000_001))
  }
}

// From as near to 1 as an F64 gets, to far below the rounding of anything else in the fit.
const keeps: List<F64> = [1.0 - 1e-16, 0.999, 0.9, 0.5, 1e-3, 1e-17, 1e-40, 1e-200]

test "it agrees with the textbook fit after every fade and every stale reward" (
  seed: u8,
  has_wide_rows: Bool,
) {
  var rng = random.new(seed), samples = List<Sample>()
  situation_size = rng.below(4)
  option_size = rng.below(4)
  regularization = [0.01, 1.0, 30.0][rng.below(3)]
  var model = Model(situation_size, option_size, regularization)
  for _ in 0..30 {
    situation = features(edit rng, situation_size)
    option = features(edit rng, option_size)
    keep = keeps[rng.below(keeps.size)]
    if has_wide_rows { model.widen_some(edit rng) }
    if rng.chance(0.3) {
      expect model.fade(keep, regularization)
      for edit sample in samples { sample.freshness *= keep }
    } else {
      sample = Sample { situation, option, reward: 5.0 * rng.normal(), freshness: keep }
      expect model.learn(situation, option, sample.reward, keep, regularization)
      samples.push(sample)
    }

    estimate = model.outlook(situation).estimate(option)
    (expected, uncertainty) = plain.estimate(samples, regularization, situation, option)
    expect estimate.expected.is_near(expected, 1e-9)
    expect estimate.uncertainty.is_near(uncertainty, 1e-9)
  }
}

// Requests were once accepted up to this many times √regularization. An old save's waiting
// decisions can still be that large, and their rewards still reach the model.
const old_max_scale = 1e12

// After one reward for terms x, it expects reward × keep × x·x / (1 + keep × x·x) of them.
test "a hard fade leaves a huge reward its exact share, and not its rounding" {
  keep = each(0.5, 1e-10, 1e-17, 1e-30, 1e-200, 5e-324)
  reward = each(1e100, -F64.max_value() / 2.0)
  x = each(1.0, 1e4, old_max_scale)
  var model = Model(1, 1, 1.0)
  expect model.learn([x], [1.0], reward, freshness: 1.0, regularization: 1.0)
  expect model.fade(keep, 1.0)

  squares = 2.0 + 2.0 * x * x
  estimate = model.outlook([x]).estimate([1.0])
  expected = reward * keep * (squares / (1.0 + keep * squares))
  uncertainty = (squares / (1.0 + keep * squares)).sqrt()
  expect estimate.expected.is_near(expected, 1e-12 * expected.abs())
  expect estimate.uncertainty.is_near(uncertainty, 1e-6 * uncertainty)
}

test "fading keeps the model finite, and R no larger than it started" (
  seed: Int,
  has_wide_rows: Bool,
) {
  var rng = random.new(seed)
  regularization = 10.0.powi(rng.between(-24, 300))
  old_limit = old_max_scale * regularization.sqrt()
  var model = Model(1, 1, regularization)
  for _ in 0..30 {
    x = wild(edit rng).clamp(-old_limit, old_limit)
    if has_wide_rows { model.widen_some(edit rng) }
    _ = model.learn(
      [x],
      [rng.float()],
      wild(edit rng),
      keeps[rng.below(keeps.size)],
      regularization,
    )
    _ = model.fade((keeps + [5e-324])[rng.below(keeps.size + 1)], regularization)
    expect model.weights.all(weight => weight.is_finite())
    expect model.root.all(row => row.all(item => item.abs() * regularization.sqrt() < 1.0 + 1e-12))
  }
}

test "fading doesn't move an uncertainty that's at its limit" {
  regularization = each(1.0, 3.0, 0.07)
  keep = each(1.0 - 1e-16, 1.0 - 1e-12, 1.0 - 1e-6, 0.9)
  var model = Model(0, 0, regularization)
  if each(false, true) { model.lows = [[0.0]] }
  for _ in 0..2000 { expect model.fade(keep, regularization) }
  expect (model.root[0][0] * regularization.sqrt()).is_near(1.0, 1e-14)
}

// A processor can take 100 times as long over a subnormal number, and one that's multiplied by more
// than a half can round back to itself for good.
test "a feature that's no longer seen fades without leaving subnormal numbers" {
  var model = Model(0, 2, 1.0)
  if each(false, true) { model.lows = [[0.0, 0.0], [0.0, 0.0, 0.0]] }
  expect model.learn([], [0.0, 1.0], 1.0, freshness: 1.0, regularization: 1.0)
  for _ in 0..3000 {
    expect model.learn([], [1.0, 0.0], 1.0, freshness: 1.0, regularization: 1.0)
    expect model.fade(0.75, 1.0)
    numbers = model.weights + model.root.join([]) + model.lows.join([])
    expect numbers.all(number => number == 0.0 or number.abs() >= F64.smallest_normal())
  }

  expect model.weights[2] == 0.0 and model.root[2][..2] == [0.0, 0.0]
}

test "rows are widened from the first that's redundant, and only once rounding could show" {
  (x, rounds, wide_rows) = each((1.0, 2000, 0), (1e4, 10, 0), (1e4, 200, 1))
  var model = Model(1, 2, 1.0)
  for round in 0..rounds {
    option = if round % 2 == 0 { [1.0, 0.0] } else { [0.0, 1.0] }
    expect model.learn([x * F64(round % 5) / 4.0], option, 1.0, freshness: 1.0, regularization: 1.0)
  }

  expect model.lows.size == wide_rows
}

// Each of the last 39 rows moves the first weight by less than its last digit, and together they
// count.
test "with wide rows, a large weight doesn't lose small changes" {
  var model = Model(39, 0, 1.0)
  model.lows = model.root.map(row => List.filled(row.size, 0.0))
  model.weights[0] = 1000.0
  for edit row in model.root[1..] { row[0] = 1e-14 }

  situation = List.filled(39, 1.0)
  expect model.learn(situation, [], 1000.0 + 41.0, freshness: 1.0, regularization: 1.0)
  expect model.weights[0].is_near(1001.0 + 39e-14, 12e-14)
}
