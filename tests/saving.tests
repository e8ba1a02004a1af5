// Checks that what's saved reads back as it was.
import bandit { Bandit, Decision, Settings }
import json
import ./shared/helpers { read_back }
import ./shared/offers { a, b, pair }
import ./shared/samples { faded_twice, play, play_large, played, record }

test "a bandit that's read back goes on as the original does" {
  var original = played(12)
  _ = original.remove_before(3)
  var restored = read_back(original)

  expect restored.report(4, 1.0) fails :already_reported
  expect restored.report(2, 1.0) fails :removed
  original.report(5, 1.0)
  restored.report(5, 1.0)
  play(edit original, 50)
  play(edit restored, 50)
  expect json.encode(restored) == json.encode(original)
}

test "a logged decision is one line of JSON" {
  entry = json.decode<Decision>(record)
  expect entry.option().name == "b" and entry.reward == 2.5
  expect json.encode(entry) == record
}

test "a bandit with the most extreme numbers that it accepts still reads back" {
  regularization = each(5e-324, 1.0, F64.max_value())
  var original = Bandit(Settings { situation_size: 1, option_size: 2, regularization }, 1)
  if regularization >= 1.0 {
    choice = original.choose([-1e4 * regularization.sqrt()], pair)
    original.report(choice.id, F64.max_value())
  }

  expect json.encode(read_back(original)) == json.encode(original)
}

test "a save keeps the model's extra digits" {
  var original = played(0)
  play_large(edit original, 200)
  expect json.encode(original).contains(`"lows":[[`)
  var restored = read_back(original)
  play_large(edit original, 20)
  play_large(edit restored, 20)
  expect json.encode(restored) == json.encode(original)
}

test "a late reward is as stale as its decision, across a skip and a save" {
  is_prompt = each(false, true)
  original = faded_twice(is_prompt)
  var player = read_back(original)
  expect json.encode(player) == json.encode(original)
  expect player.freshness(0) == 0.25 and player.freshness(1000) == 0.5
  expect player.freshness(500) is none
  if not is_prompt {
    player.report(1000, 4.0)
    player.report(0, 8.0)
  }

  [of_a, of_b] = player.estimates([], [a, b]) else panic("there are two")
  expect of_a.expected.is_near(120.0 / 59.0, 1e-12) and of_b.expected.is_near(108.0 / 59.0, 1e-12)
  expect of_a.uncertainty.is_near((44.0 / 59.0).sqrt(), 1e-12)
  expect of_b.uncertainty.is_near((38.0 / 59.0).sqrt(), 1e-12)
  expect player.fresh_rewards() == 0.75
}
