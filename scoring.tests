import random
import ./bandit { Bandit, Probability, Settings, score, score_random }
import ./tests/shared/helpers { Undecided, lottery }
import ./tests/shared/offers { numbered }

fn logged(id: Int, tickets: [Int], chosen: Int, reward: F64?) -> Decision {
  require 0 <= chosen < tickets.size, tickets[chosen] > 0, (reward else 0.0).is_finite()

  var entry = Decision(id, [], numbered(tickets.size), lottery(tickets), chosen)
  if reward is some(value) { entry.set_reward(value) }
  entry
}

test "a score matches one that's worked out by hand" {
  log = [
    logged(0, [1, 3], 0, 1.0),
    logged(1, [1, 3], 1, 7.0),
    logged(2, [1, 1], 0, 4.0),
    logged(3, [1, 1], 1, 7.0),
  ]

  // The weights are 4, 0, 2 and 0, and the weighted rewards are 4, 0, 8 and 0.
  expect score(log, (_, _) => "0") == Score {
    mean: 3.0,
    standard_error: (44.0 / 3.0 / 4.0).sqrt(),
    normalized_mean: 2.0,
    decisions: 4,
    effective_decisions: 36.0 / 20.0,
    average_weight: 1.5,
  }

  expect score_random(log, (_, _) => lottery([5, 0])) == score(log, (_, _) => "0")
  expect score(log[..1], (_, _) => "0").standard_error is none
}

test "a decision that's passed twice counts twice" {
  hit = logged(0, [1], 0, 3.0)
  twice = score([hit, logged(1, [1], 0, 0.0), hit], (_, _) => "0")
  expect twice.decisions == 3 and twice.mean == 2.0
}

type Tickets = Int where 1 <= it <= 9
type Arm { logged: Tickets, wanted: u8, reward: i8 }
type Arms = List<Arm> where 1 <= it.size <= 6

// With one decision for each ticket, the log is exactly what's expected on average.
test "the score is unbiased" (arms: Arms) {
  policy = Lottery.of(arms.map(arm => Int(arm.wanted))) else return
  var log = List<Decision>()
  for at, arm in arms {
    for _ in 0..arm.logged {
      log.push(logged(log.size, arms.map(each => Int(each.logged)), at, F64(arm.reward)))
    }
  }

  truth = F64(arms.sum(arm => Int(arm.wanted) * arm.reward)) / F64(policy.total)
  found = score_random(log, (_, _) => policy)
  expect (found.mean - truth).abs() < 1e-10 and (found.normalized_mean - truth).abs() < 1e-10
  expect found.average_weight.is_near(1.0, 1e-14)
}

test "a policy that picks an option with no chance is refused" {
  reward = each(some(1.0), none)
  log = [logged(0, [1, 1, 1], 1, 1.0), logged(1, [1, 0, 1], 0, reward)]
  expect score(log, (_, _) => "1", :skip) fails ScoreError.no_chance(1, "1")
  expect score(log, (_, _) => "absent", :skip) fails ScoreError.no_chance(0, "absent")
  expect score_random(log, (_, _) => lottery([1 << 60, 1, 0]), :skip) fails ScoreError.no_chance(
    1,
    "1",
  )
  expect score_random(log, (_, _) => Lottery.even(2), :skip) fails ScoreError.wrong_lottery_size(0)
}

test "a decision that had only one option still refuses another pick" {
  log = [logged(0, [1, 1], 1, 1.0), logged(1, [1], 0, 1.0)]
  expect score(log, (_, _) => "1") fails ScoreError.no_chance(1, "1")
  expect score_random(log, (_, _) => Lottery.even(2)) fails ScoreError.wrong_lottery_size(1)
}

// The proofs don't cover a policy like this, which keeps state.
test "a policy is asked once about each decision, in order, and is held to those answers" {
  log = [logged(0, [1], 0, 1.0), logged(1, [1, 1, 1], 0, none), logged(2, [1, 0], 0, 1.0)]
  var sizes = List<Int>()
  expect score(log, (_, options) => {
    sizes.push(options.size)
    if sizes.size == 3 { "1" } else { "0" }
  }, :skip) fails ScoreError.no_chance(2, "1")

  expect score_random(log, (_, options) => {
    sizes.push(options.size)
    Lottery.even(options.size)
  }, :skip) fails ScoreError.no_chance(2, "1")

  expect sizes == [1, 3, 2, 1, 3, 2]
}

test "a decision with no reward is only skipped or filled in on request" {
  log = [logged(0, [1], 0, 6.0), logged(1, [1], 0, none)]
  expect score(log, (_, _) => "0") fails ScoreError.no_reward(1)
  skipping = score(log, (_, _) => "0", :skip)
  expect skipping.mean == 6.0 and skipping.decisions == 1
  filling = score(log, (_, _) => "0", :count_as(2.0))
  expect filling.mean == 4.0 and filling.decisions == 2
  expect score(log, (_, _) => "0", :count_as(F64.nan())) fails ScoreError.not_finite
}

test "a policy with probabilities treats a missing reward the same way, and weights its filler" {
  log = [logged(0, [1, 1], 0, 6.0), logged(1, [1, 3], 0, none)]
  expect score_random(log, (_, _) => lottery([1, 0])) fails ScoreError.no_reward(1)
  expect score_random(log, (_, _) => lottery([1, 0]), :skip).mean == 2.0 * 6.0
  expect score_random(log, (_, _) => lottery([1, 0]), :count_as(2.0)).mean
    == (2.0 * 6.0 + 4.0 * 2.0) / 2.0
}

test "a rare choice gets its whole weight" {
  total = each(1000, 1 << 40, Int.max_value())
  log = [logged(0, [1, total - 1], 0, 1.0)]
  expect score(log, (_, _) => "0").mean == F64(total)
  expect score(log, (_, _) => "0").average_weight == F64(total)
  expect score_random(log, (_, _) => Lottery.even(2)).mean == F64(total) / 2.0
  expect score_random(log, (_, _) => log[0].lottery).mean == 1.0
}

test "a score that would mean nothing is refused" {
  expect score([], (_, _) => "0") fails ScoreError.no_evidence
  expect score([logged(0, [1, 1], 1, 1.0)], (_, _) => "0") fails ScoreError.no_evidence
  expect score([logged(0, [1, 1], 0, F64.max_value())], (_, _) => "0") fails ScoreError.not_finite
}

test "a score is refused if only its error would overflow" {
  huge = F64.max_value()
  log = [logged(0, [1], 0, huge), logged(1, [1], 0, -huge), logged(2, [1], 0, huge)]
  expect score(log, (_, _) => "0") fails ScoreError.not_finite
}

test "huge rewards are scored, though their squares would overflow" {
  log = [logged(0, [1], 0, 1e200), logged(1, [1], 0, -1e200)]
  expect score(log, (_, _) => "0").standard_error == 1e200
}

test "tiny rewards don't make a score look certain" {
  log = [logged(0, [1], 0, 1e-170), logged(1, [1], 0, -1e-170)]
  expect score(log, (_, _) => "0").standard_error == 1e-170
}

test "a policy that only just could have made a logged choice is scored" {
  found = score_random([logged(0, [1, 1], 0, 3.0)], (_, _) => lottery([1, (1 << 62) - 1]))
  expect found.normalized_mean == 3.0 and found.mean == 6.0 / F64(1 << 62)
}

test "huge rewards that cancel don't swallow a small one" {
  huge = each(1e20, -1e100)
  log = [logged(0, [1], 0, huge), logged(1, [1], 0, 3.0), logged(2, [1], 0, -huge)]
  expect score(log, (_, _) => "0").mean == 1.0
}

test "a policy's own failure is passed on" {
  expect score([logged(0, [1], 0, 1.0)], (_, _) => fail Undecided {}) fails Undecided {}
  expect score_random([logged(0, [1], 0, 1.0)], (_, _) => fail Undecided {}) fails Undecided {}
}

// The situation x is from -1 to 1. Option 0 pays x, and option 1 pays -x, with noise.
fn played(exploration: Probability, rounds: Size) -> Bandit {
  var player = Bandit(Settings { situation_size: 1, option_size: 2, exploration }, 5)
  var world = random.new(6)
  for _ in 0..rounds {
    x = 2.0 * world.float() - 1.0
    choice = player.choose([x], numbered(2))
    player.report(choice.id, (if choice.position == 0 { x } else { -x }) + 0.1 * world.normal())
  }

  player
}

test "a bandit's log finds the value of a policy that's the opposite of its own" {
  log = played(Probability(1, 5), 4000).log
  worst = score(log, (situation, _) => if situation[0] < 0.0 { "0" } else { "1" })
  expect worst.standard_error is some(error)
    and error < 0.04
    and (worst.mean + 0.5).abs() < 4.0 * error
  expect (worst.normalized_mean + 0.5).abs() < 0.06
}

test "a bandit that never explores can't score a policy that does" {
  log = played(Probability(0, 1), 20).log
  expect score_random(log, (_, options) => Lottery.even(options.size)) fails ScoreError.no_chance(
    _, _,
  )
}

test "one bandit's current policy can be scored on another's log" {
  trained = played(Probability(1, 5), 300)
  log = played(Probability(1, 1), 2000).log

  // It earns 0.5 nine times in ten, and -0.5 otherwise.
  found = score_random(log, (situation, options) => trained.lottery(situation, options))
  expect found.standard_error is some(error) and (found.mean - 0.4).abs() < 4.0 * error < 0.06
}
