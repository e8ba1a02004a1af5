// Checks that ids stay safe when a bandit is restored from a save that's out of date.
import bandit { Bandit, Option, Settings, one_hot }
import json

const settings = Settings { situation_size: 0, option_size: 2 }
const a = Option { name: "a", features: one_hot(0, 2) }
const b = Option { name: "b", features: one_hot(1, 2) }

// Starts again after a crash, as a service would.
fn restart(saved: Str) -> Bandit { json.decode<Bandit>(saved) }

test "a late reward for a decision that a crash lost isn't learned for another" {
  var player = Bandit(settings, 1)
  expect player.choose([], [a]).id == 0
  saved = json.encode(player)
  expect player.choose([], [a]).id == 1

  player = restart(saved)
  choice = player.choose([], [b])
  expect player.report(1, 1.0) fails :unknown_decision
  expect player.decision(1) is none
  expect player.report(choice.id, 0.0) succeeds
  expect player.report(0, 1.0) succeeds

  estimates = player.estimates([], [a, b])
  expect player.rewards_learned() == 2
  expect estimates[0].expected.is_near(0.625, 1e-15) and estimates[1].expected.is_near(0.125, 1e-15)
}
