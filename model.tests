import random
import ./plain { Sample }

test "one reward moves the fit as far as it does by hand" {
  var model = Model(0, 0, 4.0)
  expect model.outlook([]).estimate([]) == Estimate { expected: 0.0, uncertainty: 0.5 }
  expect model.learn([], [], 10.0)
  estimate = model.outlook([]).estimate([])
  expect estimate.expected.is_near(10.0 / 5.0, 1e-15)
  expect estimate.uncertainty.is_near((1.0 / 5.0).sqrt(), 1e-15)
}

// A third of them are 0, since the model has a shortcut for those.
fn features(edit rng: random.Rng, size: Size) -> List<F64> {
  List.filled_by(size, _ => if rng.below(3) == 0 { 0.0 } else { 2.0 * rng.normal() })
}

test "it agrees with the textbook fit after every reward" {
  situation_size = each(0, 1, 4)
  option_size = each(0, 1, 3)
  regularization = each(0.01, 1.0, 30.0)
  var rng = random.new(7), samples = List<Sample>()
  var model = Model(situation_size, option_size, regularization)
  for _ in 0..30 {
    situation = features(edit rng, situation_size)
    option = features(edit rng, option_size)
    estimate = model.outlook(situation).estimate(option)
    (expected, uncertainty) = plain.estimate(samples, regularization, situation, option)
    expect (estimate.expected - expected).abs() < 1e-8
    expect (estimate.uncertainty - uncertainty).abs() < 1e-8

    reward = 5.0 * rng.normal()
    expect model.learn(situation, option, reward)
    samples.push(Sample { situation, option, reward })
  }
}

// The one-hot features add up to the constant term, so only the regularization keeps A invertible.
test "it stays accurate with a feature in the billions, beside redundant ones" {
  var rng = random.new(3), model = Model(1, 2, 1e-6)
  for _ in 0..5000 {
    bytes = 4e9 * rng.float()
    expect model.learn([bytes], [1.0, 0.0], 1.0 + bytes / 1e9)
    expect model.learn([bytes], [0.0, 1.0], 5.0 - bytes / 1e9)
  }

  outlook = model.outlook([3e9])
  expect (outlook.estimate([1.0, 0.0]).expected - 4.0).abs() < 1e-6
  expect (outlook.estimate([0.0, 1.0]).expected - 2.0).abs() < 1e-6

  // For a line through n evenly spread points, it's √(1.75 / n) at three quarters of their range.
  expect (outlook.estimate([1.0, 0.0]).uncertainty - (1.75 / 5000.0).sqrt()).abs() < 5e-4
}

test "an update that would overflow changes nothing" {
  var model = Model(1, 0, 1.0)
  expect model.learn([1.0], [], F64.max_value())
  before = model
  expect not model.learn([1.0], [], -F64.max_value())
  expect not model.learn([1e200], [], 1.0)
  expect model == before

  // Here only the variance overflows, and the reward would be accepted but not learned from.
  var fresh = Model(1, 0, 1.0)
  expect not fresh.learn([1e200], [], 1.0)
}

// Any finite size, with the extremes as common as the middle.
fn wild(edit rng: random.Rng) -> F64 {
  size = [0.0, 5e-324, 1.0, F64.max_value(), 10.0.powi(rng.between(-300, 300))][rng.below(5)]
  if rng.chance(0.5) { size } else { -size }
}

test "no finite input puts a NaN or an infinity in the model, or makes R grow" (seed: Int) {
  var rng = random.new(seed)
  regularization = max(wild(edit rng).abs(), 5e-324)
  var model = Model(1, 1, regularization)
  for _ in 0..30 {
    before = model
    if not model.learn([wild(edit rng)], [wild(edit rng)], wild(edit rng)) {
      expect model == before
    }

    expect model.weights.all(weight => weight.is_finite())
    expect model.root.all(row => row.all(item => item.abs() * regularization.sqrt() < 1.000_001))
  }
}
