// Scores policies that pick what the log rarely tried, and fails if the README says to trust a
// score that's far from the truth.
import bandit { Bandit, Probability, Score, Settings }
import random
import ../tests/shared/offers { pair }

data Misled { mean: F64, truth: F64 }
data TrustedTooFew { count: Int }

// This is the README's advice.
fn is_trusted(score: Score) -> Bool {
  score.effective_decisions >= 100.0 and 0.9 <= score.average_weight <= 1.1
}

fn reward(name: Str) -> F64 {
  if name == "a" { 0.7 } else { 0.5 }
}

// The bandit favors a, and gives b one chance in `odds`. The policy picks b in `share` of the
// decisions. Returns whether the score is to be trusted.
fn check(odds: Int, share: F64, seed: Int) -> Bool {
  exploration = Probability(2, odds)
  var player =
    Bandit(Settings { situation_size: 1, option_size: 2, optimism: 0.0, exploration }, seed)
  for _ in 0..100 {
    for option in pair {
      for x in [0.0, 1.0] {
        player.report(player.choose([x], [copy option]).id, reward(option.name))
      }
    }
  }

  _ = player.remove_before(player.next_id)
  for round in 0..10_000 {
    choice = player.choose([F64(round) / 1e4], pair)
    player.report(choice.id, reward(choice.name))
  }

  score = bandit.score(player.log, (situation, _) => if situation[0] < share { "b" } else { "a" })
  truth = share * reward("b") + (1.0 - share) * reward("a")

  // It may be off by four standard errors, plus a tenth of the largest reward.
  margin = 4.0 * (score.standard_error else panic("there are many decisions")) + 0.07
  if is_trusted(score) and not score.mean.is_near(truth, margin) {
    fail Misled { mean: score.mean, truth }
  }

  is_trusted(score)
}

fn main() {
  for seed in 1..=10 { _ = check(20_000, 0.5, seed) }

  var rng = random.new(1), trusted = 0
  for seed in 0..300 {
    if check(2 << rng.below(20), 0.9 * rng.float(), seed) { trusted += 1 }
  }

  // Advice to trust nothing would be no use, and about a third of these logs try b often.
  Console.print("{trusted} of 300 scores were to be trusted")
  if trusted < 75 { fail TrustedTooFew { count: trusted } }
}
