// Checks the setting that refuses wild rewards.
import bandit { Bandit, RewardRange, Settings }
import bytes
import json
import ./shared/helpers { read_back }
import ./shared/offers { a }

// Decisions 0 and 1 are waiting.
fn with_range(lowest: F64, highest: F64) -> Bandit {
  reward_range = RewardRange { lowest, highest }
  var player = Bandit(Settings { situation_size: 0, option_size: 2, reward_range }, 1)
  for _ in 0..2 { _ = player.choose([], [a]) }
  player
}

test "a reward outside the range changes nothing, and both ends are allowed" {
  var player = with_range(0.0, 1.0)
  saved = json.encode(player)
  expect player.report(0, each(-1000.0, 1.000_000_1, -5e-324)) fails :out_of_range
  expect player.report(0, each(F64.infinity(), -F64.infinity(), F64.nan())) fails :not_finite
  expect json.encode(player) == saved

  expect player.report(0, 1.0) succeeds
  expect player.report(1, each(0.0, -0.0)) succeeds
}

test "the failures about an id come before the range" {
  var player = with_range(0.0, 1.0)
  player.report(0, 1.0)
  expect player.report(0, -1000.0) fails :already_reported
  expect player.report(2, -1000.0) fails :unknown_decision
  _ = player.remove_before(2)
  expect player.report(1, -1000.0) fails :removed
}

test "a range can be a single reward" {
  var player = with_range(-2.0, -2.0)
  expect player.report(0, 2.0) fails :out_of_range
  expect player.report(0, -2.0) succeeds
}

test "the range is saved with the bandit" {
  var original = with_range(0.0, 1.0)
  original.report(0, 1.0)
  original.report(1, 0.0)
  var player = read_back(original)
  expect player.settings == original.settings
  expect player.report(player.choose([], [a]).id, 2.0) fails :out_of_range
}

test "a save is refused if its range is invalid, or its log has a reward outside it" {
  // With no reward in the log, only the range itself can be at fault.
  (has_reward, sound, broken) = each(
    (false, 0.25, 0.875),
    (false, 0.25, -F64.infinity()),
    (false, 0.25, F64.nan()),
    (false, 0.75, F64.infinity()),
    (false, 0.75, F64.nan()),
    (true, 0.625, 2.0),
    (true, 0.625, 0.125),
    (true, 0.75, 0.5),
  )

  var player = with_range(0.25, 0.75)
  if has_reward { player.report(0, 0.625) }
  expect reads_when_edited(player, sound, sound + 0.01) == (true, true)
  expect reads_when_edited(player, sound, broken) == (false, false)
}

// Whether the save still reads with one number replaced, as JSON and as bytes.
fn reads_when_edited(player: Bandit, from: F64, to: F64) -> (Bool, Bool) {
  as_json = json.encode(player).replace(json.encode(from), json.encode(to))
  as_bytes = bytes.encode(player).replace(from.bits().le_bytes(), to.bits().le_bytes())
  (json.try_decode<Bandit>(as_json) is not none, bytes.try_decode<Bandit>(as_bytes) is not none)
}

test "scoring takes no notice of the range" {
  expect bandit.score(with_range(0.0, 1.0).log, (_, _) => "a", :count_as(5.0)).mean == 5.0
}
