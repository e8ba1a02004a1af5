// Checks which requests are refused, and why.
import bandit { Bandit, Probability, Settings }
import json
import random
import ./shared/helpers { no_features, small }
import ./shared/offers { a, numbered, only, option, pair }

test "a request that makes no sense is refused, with the reason" {
  player = Bandit(small, 1)
  expect player.lottery([1.0], []) fails :no_options
  expect player.lottery([], pair) fails :wrong_situation_size(1, 0)
  expect player.lottery([1.0], pair + [option("c", [1.0])]) fails :wrong_option_size("c", 2, 1)
  expect player.lottery([1.0], pair + [option("a", [1.0, 1.0])]) fails :repeated_name("a")

  bad = each(F64.nan(), F64.infinity(), -F64.infinity())
  expect player.lottery([bad], pair) fails :not_finite
  expect player.lottery([1.0], pair + [option("c", [0.0, bad])]) fails :not_finite
}

test "a request with several faults is refused for the first that's checked" {
  var player = Bandit(small, 1)
  expect player.choose([], []) fails :wrong_situation_size(1, 0)
  expect player.choose([1e8], []) fails :no_options
  expect player.choose([1e8], [a, a, option("c", [1.0])]) fails :wrong_option_size("c", 2, 1)
  expect player.choose([1e8], [a, a]) fails :repeated_name("a")
  expect player.choose([F64.nan()], [option("a", [1e8, 0.0])]) fails :not_finite
}

test "features that would swamp the fit with rounding are refused" {
  player = Bandit(small, 1)
  _ = player.lottery([1e4], pair)
  _ = player.lottery([100.0], [option("a", [0.0, 100.0])])
  expect player.lottery([-2e4], pair) fails :too_large
  expect player.lottery([200.0], [option("a", [0.0, 100.0])]) fails :too_large
  _ = Bandit(Settings { ..small, regularization: 4.0 }, 1).lottery([-2e4], pair)
}

// When these were accepted, long runs of them ended with estimates that were far off.
test "the requests that once spoiled the fit are refused" {
  (x, regularization) = each(
    (1e8, 1.0),    // A size in bytes.
    (1.8e9, 1.0),  // A time in seconds.
    (0.5e12, 1.0),
    (0.125, 1e-15),
    (0.5, 1e-22),
  )

  var player = Bandit(Settings { situation_size: 1, option_size: 3, regularization }, 3)
  expect player.choose([x], numbered(3)[..each(1, 3)]) fails :too_large
}

// Each regularization is given with the limit that the README states for it.
test "the limit on features goes by the square root of the regularization" {
  (regularization, limit) = each((1e-6, 10.0), (0.01, 1e3), (1.0, 1e4), (4.0, 2e4), (1e8, 1e8))
  player = Bandit(Settings { situation_size: 2, option_size: 2, regularization }, 1)

  // The share of the limit is in the situation, in an option, or in their product.
  (share, is_allowed) = each((0.999_999, true), (1.000_001, false))
  large = each(1.0, -1.0) * share * limit
  (x, y) = each((large, 0.0), (0.0, large), (large, 0.5), (0.5, large), (large / 8.0, -8.0))
  situation: List<F64> = each([x, 0.25], [0.25, x])
  odd = option("odd", each([y, 0.25], [0.25, y]))
  options = each([odd] + pair, pair + [odd])
  if is_allowed {
    expect player.lottery(situation, options) succeeds
  } else {
    expect player.lottery(situation, options) fails :too_large
  }
}

test "the model's constant doesn't count toward the limit" {
  regularization = each(1e-10, 1e-25, 1e-300)
  var player = Bandit(Settings { ..small, regularization }, 1)
  limit = 1e4 * regularization.sqrt()
  options = [option("a", [0.0, limit])]
  for reward in [1.0, 0.0, 0.5] {
    player.report(player.choose([limit], options).id, reward)
    player.fade(0.5)
  }

  // The freshness adds up to 7/8, and the rewards by it to 3/8.
  squares = (1.0 + limit * limit).powi(2)
  expected = 3.0 * squares / (7.0 * squares + 8.0 * regularization)
  expect player.estimates([limit], options)[0].expected.is_near(expected, 1e-12)
  expect player.lottery([1.001 * limit], options) fails :too_large
  expect player.lottery([0.0], [option("a", [0.0, 1.001 * limit])]) fails :too_large
}

test "a request that's too large changes nothing, and is told the limit and what to do" {
  var player = Bandit(small, 1)
  advice = player.choose([1e8], pair).name catch e { "{e}" }
  expect advice.contains("1e4 times the square root")
    and advice.contains("raise the regularization")
  expect json.encode(player) == json.encode(Bandit(small, 1))
}

// This is what the limit is for, so it finds the largest features that are accepted by trying them.
test "the fit is still right with the largest features that are accepted" {
  settings = Settings {
    ..small,
    regularization: each(1e-8, 1.0, 1e8),
    exploration: Probability(1, 1),
  }

  var player = Bandit(settings, 1), world = random.new(4), size = 1.0
  while accepts(player, 2.0 * size) { size *= 2.0 }

  for _ in 0..2000 {
    x = world.float()
    choice = player.choose([x * size], pair)
    player.report(choice.id, if choice.name == "a" { 3.0 * x } else { -x })
  }

  estimates = player.estimates([0.5 * size], pair)
  expect estimates[0].expected.is_near(1.5, 1e-3) and estimates[1].expected.is_near(-0.5, 1e-3)
}

fn accepts(player: Bandit, x: F64) -> Bool {
  _ = player.lottery([x], pair) catch _ { return false }
  true
}

test "settings that overflow are refused and not rounded" {
  expect Bandit(Settings { ..small, optimism: F64.max_value() }, 1)
    .lottery([1.0], pair) fails :overflow
  exploration = Probability(1, Int.max_value())
  expect Bandit(Settings { ..small, exploration }, 1).lottery([1.0], pair) fails :too_many_tickets
}

test "a regularization that's too small for the uncertainty to fit is refused" {
  var player = Bandit(Settings { ..no_features, regularization: 1e-320 }, 1)
  saved = json.encode(player)
  expect player.choose([], [only]) fails :overflow
  expect json.encode(player) == saved

  player = Bandit(Settings { ..no_features, regularization: 1e-300 }, 1)
  choice = player.choose([], [only])
  expect choice.id == 0 and choice.probability == Probability(1, 1)
}
