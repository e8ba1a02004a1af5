// Checks the scores that count each decision by its freshness.
import bandit { Bandit, Lottery, Option, Probability, Score, Settings, Unreported }
import random
import ./shared/helpers {
  Undecided, expect_score, exploring, for_pair, is_near, lottery, no_features,
}
import ./shared/offers { a, b, only }

test "a recent score matches one that's worked out by hand" {
  var player = Bandit(exploring, 2)
  expect player.choose([], [a, b]).name == "a"
  player.fade(0.5)
  expect player.choose([], [a, b]).name == "b"
  expect player.choose([], [a, b]).name == "a"
  for id, reward in [1.0, 1.0, 0.0] { player.report(id, reward) }

  player.fade(each(1.0, 1e-200))
  expect bandit.score(player.log, (_, _) => "a").mean == 2.0 / 3.0
  expect_score(player.score_recent((_, _) => "a"), Score {
    mean: 0.4,
    standard_error: 0.6,
    normalized_mean: 1.0 / 3.0,
    decisions: 3,
    effective_decisions: 1.8,
    average_weight: 1.2,
  })

  expect_score(player.score_recent_random((_, _) => lottery([1, 3])), Score {
    mean: 0.7,
    standard_error: (207.0 / 800.0).sqrt(),
    normalized_mean: 7.0 / 9.0,
    decisions: 3,
    effective_decisions: 81.0 / 41.0,
    average_weight: 0.9,
  })
}

test "the average weight is over the scored decisions, and goes by freshness in a recent score" {
  var player = Bandit(exploring, 2)
  expect List.filled_by(2, _ => player.choose([], [a, b]).name) == ["a", "b"]
  player.fade(0.5)
  expect player.choose([], [a, b]).name == "a"
  for id in [0, 2] { player.report(id, 1.0) }
  expect bandit.score(player.log, (_, _) => "a", :skip).average_weight == 2.0
  expect bandit.score(player.log, (_, _) => "a", :count_as(0.0)).average_weight == 4.0 / 3.0

  player.report(1, 1.0)
  expect bandit.score(player.log, (_, _) => "a").average_weight == 4.0 / 3.0
  expect bandit.score(player.log, (_, _) => "b").average_weight == 2.0 / 3.0
  expect bandit.score_random(player.log, (_, _) => Lottery.even(2)).average_weight == 1.0
  expect player.score_recent((_, _) => "a").average_weight == 1.5
  expect player.score_recent((_, _) => "b").average_weight == 0.5
  expect player.score_recent_random((_, _) => Lottery.even(2)).average_weight == 1.0
}

test "an average weight that's too small for an F64 is 0, and the score is still given" {
  var player = Bandit(exploring, 2)
  expect player.choose([], [a, b]).name == "a"
  player.fade(5e-324)
  expect player.choose([], [a, b, Option { ..b, name: "c" }]).name != "a"
  found = player.score_recent_random((_, options) => {
    if options.size == 2 { lottery([1, 1 << 62]) } else { lottery([1, 0, 0]) }
  }, :count_as(1.0))

  expect found.average_weight == 0.0 and found.normalized_mean == 1.0
}

test "decisions of freshness 0 are counted, but aren't evidence" {
  var player = Bandit(no_features, 1)
  expect player.score_recent((_, _) => "a") fails :no_evidence
  for _ in 0..2 { _ = player.choose([], [only]) }
  player.report(0, 6.0)
  player.fade(0.0)
  player.report(1, 6.0)
  expect player.score_recent((_, _) => "a") fails :no_evidence

  player.report(player.choose([], [only]).id, 4.0)
  expect player.score_recent((_, _) => "a") == Score {
    mean: 4.0,
    standard_error: none,
    normalized_mean: 4.0,
    decisions: 3,
    effective_decisions: 1.0,
    average_weight: 1.0,
  }
}

test "a decision of freshness 0 can still have a score refused" {
  var player = Bandit(for_pair, 1)
  _ = player.choose([], [b])
  player.fade(0.0)
  player.report(player.choose([], [a]).id, 1.0)

  unreported = each(Unreported.refuse, :skip, :count_as(0.0))
  expect player.score_recent((_, _) => "a", unreported) fails :no_chance(0, "a")
  expect player.score_recent_random(
    (_, _) => Lottery.even(2),
    unreported,
  ) fails :wrong_lottery_size(0)

  expect player.score_recent((_, options) => options[0].name) fails :no_reward(0)
  expect player.score_recent_random((_, _) => Lottery.even(1)) fails :no_reward(0)
  expect player.score_recent(
    (_, options) => options[0].name,
    :count_as(F64.nan()),
  ) fails :not_finite

  skipping = player.score_recent((_, options) => options[0].name, :skip)
  expect skipping.mean == 1.0 and skipping.decisions == 1
  filling = player.score_recent((_, options) => options[0].name, :count_as(0.0))
  expect filling.mean == 1.0 and filling.decisions == 2
}

test "a missing reward is refused before a lack of fresh evidence, and that before a NaN" {
  var player = Bandit(exploring, 2)
  expect player.choose([], [a, b]).name == "a"
  player.fade(0.0)
  expect player.choose([], [a, b]).name == "b"
  player.report(1, 1.0)
  expect bandit.score(player.log, (_, _) => "a") fails :no_reward(0)
  expect player.score_recent((_, _) => "a") fails :no_reward(0)

  filled = bandit.score(player.log, (_, _) => "a", :count_as(1.0))
  expect filled.mean == 1.0 and filled.standard_error == 1.0
  expect bandit.score(player.log, (_, _) => "a", :count_as(F64.nan())) fails :not_finite
  expect player.score_recent((_, _) => "a", :count_as(each(1.0, F64.nan()))) fails :no_evidence
}

test "a policy with probabilities is refused for a stale option that had no chance" {
  var player = Bandit(Settings { ..exploring, exploration: Probability(0, 1) }, 1)
  _ = player.choose([], [a, Option { name: "far", features: [0.0, 3.0] }])
  player.fade(0.0)
  player.report(player.choose([], [a, b]).id, 1.0)
  expect player.score_recent_random((_, _) => Lottery.even(2), :skip) fails :no_chance(0, "a")
}

// For any two decisions, the formula comes to √(Q / 2) times the difference of their terms.
test "the error is right when one decision has nearly all the freshness" {
  keep = each(1e-8, 1e-17, 1e-200, 5e-324)
  unit = each(1.0, 1e-300, 1e300)
  var player = Bandit(exploring, 1)
  player.report(player.choose([], [a]).id, 0.7 * unit)
  player.fade(keep)
  player.report(player.choose([], [a]).id, 0.1 * unit)

  q = (1.0 + keep * keep) / (1.0 + keep).powi(2)
  mean = (0.1 + 0.7 * keep) / (1.0 + keep) * unit
  expect_score(player.score_recent((_, _) => "a"), Score {
    mean,
    standard_error: (q / 2.0).sqrt() * 0.6 * unit,
    normalized_mean: mean,
    decisions: 2,
    effective_decisions: 1.0 / q,
    average_weight: 1.0,
  })
}

test "a policy that only agrees with very stale decisions is still scored by them" {
  keep = each(1e-200, 5e-324)
  var player = Bandit(exploring, 2)
  for reward in [1e100, 3e100] { player.report(player.choose([], [a]).id, reward) }
  player.fade(keep)
  while player.choose([], [a, b]).name == "a" {}
  player.report(player.next_id - 1, 5.0)

  found = player.score_recent((_, _) => "a", :skip)
  expect is_near(found.mean, 4e100 * keep) and is_near(found.normalized_mean, 2e100)
  expect is_near(found.effective_decisions, 2.0) and is_near(found.average_weight, 2.0 * keep)
}

test "a policy's own failure is passed on" {
  var player = Bandit(exploring, 1)
  player.report(player.choose([], [a]).id, 1.0)
  expect player.score_recent((_, _) => fail Undecided {}) fails Undecided {}
  expect player.score_recent_random((_, _) => fail Undecided {}) fails Undecided {}
}

// A scored decision's freshness, weight and reward.
data Row { freshness: F64, weight: F64, reward: F64 }

// The README's formulas for a recent score, as they're written. It shares no code with
// scoring.stet.
fn textbook(rows: [Row]) -> Score {
  var total = 0.0, q = 0.0, mean = 0.0, weights = 0.0, squared_weights = 0.0, variance = 0.0
  for row in rows { total += row.freshness }
  for row in rows {
    p = row.freshness / total
    q += p * p
    mean += p * row.weight * row.reward
    weights += p * row.weight
    squared_weights += (p * row.weight).powi(2)
  }

  for row in rows {
    variance += row.freshness / total * (row.weight * row.reward - mean).powi(2)
  }

  has_error = rows.count(row => row.freshness > 0.0) >= 2
  Score {
    mean,
    standard_error: if has_error { (variance * q / (1.0 - q)).sqrt() } else { none },
    normalized_mean: mean / weights,
    decisions: rows.size,
    effective_decisions: weights.powi(2) / squared_weights,
    average_weight: weights,
  }
}

// Returns a bandit that has skipped, removed and faded by some of `keeps`, and the freshness of
// each decision that it made. Its last decision has a reward.
fn played(seed: Int, keeps: [F64], unit: F64) -> (Bandit, Map<Int, F64>) {
  var world = random.new(seed), freshness = Map<Int, F64>()
  var player = Bandit(Settings { ..exploring, exploration: Probability(1, 2) }, seed)
  for left in reverse 0..world.between(1, 20) {
    keep = keeps[world.below(keeps.size)]
    player.fade(keep)
    for id in freshness.keys() { freshness[id] *= keep }
    if world.chance(0.1) { _ = player.remove_before(world.below(player.next_id + 1)) }
    player.skip_to(player.next_id + world.below(2))

    id = player.choose([], [a, b]).id
    freshness[id] = 1.0
    if left == 0 or world.chance(0.8) { player.report(id, unit * world.float()) }
  }

  (player, freshness)
}

test "a recent score is the textbook's" (seed: Int, skips: Bool) {
  (player, freshness) = played(seed, [1.0, 1.0, 1.0, 0.9, 0.9, 0.5, 0.5, 0.1, 0.0], 1.0)
  unreported: Unreported = if skips { :skip } else { :count_as(0.25) }
  for wanted in [[1, 3], [1, 0]] {
    rows = player.log.filter(entry => entry.reward is not none or not skips).map(entry => Row {
      freshness: freshness[entry.id],
      weight: F64(wanted[entry.chosen]) / F64(wanted.sum()) / entry.probability().to_float(),
      reward: entry.reward else 0.25,
    })

    if not rows.any(row => row.freshness > 0.0 and row.weight > 0.0) {
      expect player.score_recent_random((_, _) => lottery(wanted), unreported) fails :no_evidence
      expect player.score_recent((_, _) => "a", unreported) fails :no_evidence
      continue
    }

    // The textbook's own error loses digits when one decision has most of the freshness.
    found = player.score_recent_random((_, _) => lottery(wanted), unreported)
    expected = textbook(rows)
    expect_score(
      Score { ..found, standard_error: none },
      Score { ..expected, standard_error: none },
    )
    expect (found.standard_error else -1.0).is_near(expected.standard_error else -1.0, 1e-9)
    if wanted[1] == 0 {
      expect player.score_recent((_, _) => "a", unreported) == found
    }
  }
}

type Exponent = Int where -250 <= it <= 250

test "with no fades, a recent score is the plain one, in any unit" (seed: Int, exponent: Exponent) {
  (player, _) = played(seed, [1.0], 10.0.powi(exponent))
  expect_score(
    player.score_recent_random((_, _) => lottery([1, 3]), :skip),
    bandit.score_random(player.log, (_, _) => lottery([1, 3]), :skip),
  )
}
