// Checks the setting that refuses wild rewards.
import bandit
import json
import ./shared/helpers { read_back }
import ./shared/offers { a }
import ./shared/samples { with_range }

test "a reward outside the range changes nothing, and both ends are allowed" {
  var player = with_range(0.0, 1.0)
  saved = json.encode(player)
  expect player.report(0, each(-1000.0, 1.000_000_1, -5e-324)) fails :out_of_range
  expect player.report(0, each(F64.infinity(), -F64.infinity(), F64.nan())) fails :not_finite
  expect json.encode(player) == saved

  expect player.report(0, 1.0) succeeds
  expect player.report(1, each(0.0, -0.0)) succeeds
}

test "the failures about an id come before the range" {
  var player = with_range(0.0, 1.0)
  player.report(0, 1.0)
  expect player.report(0, -1000.0) fails :already_reported
  expect player.report(2, -1000.0) fails :unknown_decision
  _ = player.remove_before(2)
  expect player.report(1, -1000.0) fails :removed
}

test "a range can be a single reward" {
  var player = with_range(-2.0, -2.0)
  expect player.report(0, 2.0) fails :out_of_range
  expect player.report(0, -2.0) succeeds
}

test "the range is saved with the bandit" {
  var original = with_range(0.0, 1.0)
  original.report(0, 1.0)
  original.report(1, 0.0)
  var player = read_back(original)
  expect player.settings == original.settings
  expect player.report(player.choose([], [a]).id, 2.0) fails :out_of_range
}

test "scoring takes no notice of the range" {
  expect bandit.score(with_range(0.0, 1.0).log, (_, _) => "a", :count_as(5.0)).mean == 5.0
}
