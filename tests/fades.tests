// Checks what a fade does to the fit and to freshness.
import bandit { Bandit, Option, Settings }
import json
import random
import ./shared/helpers { decide, expect_estimate, exploring, no_features }
import ./shared/offers { numbered, only }

test "a fade shows at once, and covers removed decisions too" {
  var player = Bandit(no_features, 1)
  decide(edit player, 2)
  for id in 0..2 { player.report(id, 6.0) }
  expect_estimate(player, 4.0, 1.0 / 3.0)

  _ = player.remove_before(1)
  player.fade(0.5)
  expect_estimate(player, 3.0, 1.0 / 2.0)
  expect player.freshness(0) is none and player.freshness(1) == 0.5
  expect player.fresh_rewards() == 1.0

  player.report(player.choose([], [only]).id, 0.0)
  expect_estimate(player, 2.0, 1.0 / 3.0)
  expect player.fresh_rewards() == 2.0 and player.rewards_learned() == 3

  saved = json.encode(player)
  expect player.fade(each(F64.nan(), -0.1, 1.0000001, F64.infinity())) fails :bad_keep
  expect player.fade(1.0) succeeds
  expect json.encode(player) == saved
}

test "a decision of freshness 0 takes its reward as usual, and teaches nothing" {
  var player = Bandit(no_features, 1)
  decide(edit player, 2)
  player.report(0, 6.0)
  player.fade(each(0.0, -0.0))
  new = Bandit(no_features, 1).estimates([], [only])
  expect player.estimates([], [only])
    == new
    == [bandit.Estimate { expected: 0.0, uncertainty: 1.0 }]

  expect player.report(1, F64.nan()) fails :not_finite
  player.report(1, 6.0)
  expect player.estimates([], [only]) == new and player.decision(1)?.reward == 6.0
  expect player.report(each(0, 1), 6.0) fails :already_reported
  expect player.rewards_learned() == 2 and player.fresh_rewards() == 0.0

  player.report(player.choose([], [only]).id, 4.0)
  expect_estimate(player, 2.0, 1.0 / 2.0)
}

// Above a half, a plain product would get stuck at one of the smallest F64s.
test "a freshness that's too small for an F64 is 0, and later decisions still fade" {
  (keep, fades) = each((0.5, 2000), (0.75, 2600), (5e-324, 2))
  var player = Bandit(no_features, 1)
  decide(edit player, 1)
  player.report(0, 6.0)
  for _ in 0..fades { player.fade(keep) }
  expect player.estimates([], [only]) == Bandit(no_features, 1).estimates([], [only])
  expect player.freshness(0) == 0.0 and player.fresh_rewards() == 0.0

  choice = player.choose([], [only])
  player.fade(0.5)
  player.report(choice.id, 6.0)
  expect_estimate(player, 2.0, 2.0 / 3.0)
}

test "the smallest freshness isn't lost" {
  var player = Bandit(no_features, 1)
  decide(edit player, 1)
  player.fade(5e-324)
  player.report(0, 1e300)
  expect player.freshness(0) == 5e-324 and player.fresh_rewards() == 5e-324
  expect (player.estimates([], [only])[0].expected / (1e300 * 5e-324)).is_near(1.0, 1e-12)
}

// Both weights are near the largest F64. The fade leaves only the direction with many rewards, and
// the first weight would have to grow to explain those.
test "a fade that would overflow the fit changes nothing" {
  var player = Bandit(Settings { situation_size: 2, option_size: 0, regularization: 1e-6 }, 1)
  huge = 0.95 * F64.max_value()
  for _ in 0..1000 { player.report(player.choose([0.0, 0.0], [only]).id, 0.0) }
  player.report(player.choose([-0.04, 0.1], [only]).id, 0.06 * huge)

  // Going there in one step would overflow.
  player.report(player.choose([0.1, 0.04], [only]).id, 0.07 * huge)
  for _ in 0..1000 {
    player.report(player.choose([0.1, 0.04], [only]).id, 0.14 * huge)
  }

  _ = player.remove_before(player.next_id - 1)
  saved = json.encode(player)
  expect player.fade(1e-5) fails :overflow
  expect json.encode(player) == saved
  expect player.fade(each(0.9, 1e-12, 0.0)) succeeds
}

test "however it's faded, no option is more uncertain than to a new bandit" (seed: Int) {
  var world = random.new(seed)
  regularization = 10.0.powi(world.between(-6, 6))
  scale = 10.0.powi(world.between(-3, 4)) * regularization.sqrt()
  settings = Settings { situation_size: 1, option_size: 2, regularization }
  var player = Bandit(settings, 1)

  // Rewards for the one-hot options say nothing about the last one, so it stays at the limit.
  options = numbered(2) + [Option { name: "unknown", features: [-1.0, -1.0] }]
  for _ in 0..30 {
    player.report(player.choose([scale * world.float()], options[..2]).id, world.normal())
    player.fade([world.float(), 1.0 - 1e-9, 10.0.powi(-world.below(320))][world.below(3)])

    situation = [[1.0, scale][world.below(2)] * world.float()]
    limits = Bandit(settings, 1).estimates(situation, options)
    for at, estimate in player.estimates(situation, options) {
      expect estimate.uncertainty <= limits[at].uncertainty * (1.0 + 1e-13)
    }
  }
}

test "a fade leaves the log and the draws to come alone" {
  var steady = Bandit(exploring, 1), fader = Bandit(exploring, 1)
  for _ in 0..50 {
    logged = json.encode(fader.log)
    fader.fade(0.9)
    expect json.encode(fader.log) == logged

    choice = steady.choose([], numbered(2))
    expect fader.choose([], numbered(2)) == choice
    steady.report(choice.id, 1.0)
    fader.report(choice.id, 1.0)
  }

  expect bandit.score(fader.log, (_, _) => "0") == bandit.score(steady.log, (_, _) => "0")
}
