// What several files of tests need.
import bandit { Bandit, Lottery, Probability, Score, Settings }
import bytes
import json
import ./offers { only }

pub const no_features = Settings { situation_size: 0, option_size: 0 }
pub const small = Settings { situation_size: 1, option_size: 2 }
pub const for_pair = Settings { situation_size: 0, option_size: 2 }
pub const exploring = Settings { ..for_pair, exploration: Probability(1, 1) }

// A policy's own failure.
pub data Undecided {}

pub fn lottery(tickets: [Int]) -> Lottery { Lottery.of(copy tickets) else panic("bad tickets") }

// Each option's probability, as in "1/4 3/4".
pub fn chances(odds: Lottery) -> Text {
  List.filled_by(odds.tickets.size, at => "{odds.probability(at)}").join(" ")
}

// Makes decisions that are left waiting, for a bandit with no features.
pub fn decide(edit player: Bandit, count: Size) {
  for _ in 0..count { _ = player.choose([], [only]) }
}

// Checks the one estimate of a bandit with no features.
pub fn expect_estimate(player: Bandit, expected: F64, variance: F64) {
  estimate = player.estimates([], [only])[0]
  expect estimate.expected.is_near(expected, 1e-12)
  expect estimate.uncertainty.is_near(variance.sqrt(), 1e-12)
}

// Whether they agree to 12 digits.
pub fn is_near(found: F64, expected: F64) -> Bool {
  found.is_near(expected, 1e-12 * expected.abs())
}

// Each figure has to agree to 12 digits. The errors may differ by `error_slack` as well.
pub fn expect_score(found: Score, expected: Score, error_slack: F64 = 0.0) {
  expect found.decisions == expected.decisions
  expect is_near(found.mean, expected.mean)
  expect is_near(found.normalized_mean, expected.normalized_mean)
  expect is_near(found.effective_decisions, expected.effective_decisions)
  expect is_near(found.average_weight, expected.average_weight)
  expect (found.standard_error is none) == (expected.standard_error is none)
  if found.standard_error is some(error) and expected.standard_error is some(right) {
    expect error.is_near(right, 1e-12 * right + error_slack)
  }
}

// Reads a bandit from its two saves. The test runs once for each format.
pub fn read_each(as_json: Str, as_bytes: [u8]) -> Bandit {
  each(json.try_decode<Bandit>(as_json), bytes.try_decode<Bandit>(as_bytes))
    else panic("it didn't read back")
}

// Saves a bandit and reads it back. The test runs once for each format.
pub fn read_back(player: Bandit) -> Bandit { read_each(json.encode(player), bytes.encode(player)) }

// Starts a worker, or starts again after a crash, as the README says to.
pub fn restart(saved: Str, next_id: Int, seed: Int) -> Bandit {
  var player = json.decode<Bandit>(saved)
  player.skip_to(next_id)
  player.reseed(seed)
  player
}
