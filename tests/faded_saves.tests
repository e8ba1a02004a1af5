// Checks that freshness survives saving, and that a save can't make anything fresher than 1.
import bandit { Bandit, Settings }
import json
import ./shared/helpers { read_back }
import ./shared/offers { a, b }

// Decision 0 has a freshness of 0.25, and decision 1000 of 0.5.
fn faded_twice(is_prompt: Bool) -> Bandit {
  var player = Bandit(Settings { situation_size: 0, option_size: 2, regularization: 2.0 }, 1)
  _ = player.choose([], [a])
  if is_prompt { player.report(0, 8.0) }
  player.fade(0.5)
  player.skip_to(1000)
  _ = player.choose([], [b])
  if is_prompt { player.report(1000, 4.0) }
  player.fade(0.5)
  player
}

test "a late reward is as stale as its decision, across a skip and a save" {
  is_prompt = each(false, true)
  original = faded_twice(is_prompt)
  var player = read_back(original)
  expect json.encode(player) == json.encode(original)
  expect player.freshness(0) == 0.25 and player.freshness(1000) == 0.5
  expect player.freshness(500) is none
  if not is_prompt {
    player.report(1000, 4.0)
    player.report(0, 8.0)
  }

  [of_a, of_b] = player.estimates([], [a, b]) else panic("there are two")
  expect of_a.expected.is_near(120.0 / 59.0, 1e-12) and of_b.expected.is_near(108.0 / 59.0, 1e-12)
  expect of_a.uncertainty.is_near((44.0 / 59.0).sqrt(), 1e-12)
  expect of_b.uncertainty.is_near((38.0 / 59.0).sqrt(), 1e-12)
  expect player.fresh_rewards() == 0.75
}

// The products are 1/4 now, and 1/2 when decision 1000 was made and got its reward.
const kept = `"kept":{"fraction":0.5,"exponent":-1}`
const at_reward = `"kept_at_reward":{"fraction":0.5,"exponent":0}`
const at_choice = `"kept_at_choices":[{"fraction":0.5,"exponent":0}]`

test "a save whose freshness is NaN, negative or above 1 is refused" {
  saved = json.encode(faded_twice(true))
  part = each(kept, at_reward, at_choice)
  odd = each(`"NaN"`, `"Infinity"`, "1.5", "-0.5", "0")
  expect saved.contains(part)
  expect json.try_decode<Bandit>(saved.replace(part, part.replace("0.5", odd))) is none
}

test "a save whose fades don't fit its log or its rewards is refused" {
  saved = json.encode(faded_twice(true))
  one = `{"fraction":0.5,"exponent":1}`
  (sound, broken) = each(
    (kept, `"kept":{"fraction":0.5000000000000001,"exponent":0}`),
    (at_reward, `"kept_at_reward":{"fraction":0.99,"exponent":-2}`),
    (at_choice, `"kept_at_choices":[{"fraction":0.99,"exponent":-2}]`),
    (at_choice, "\"kept_at_choices\":[{one},{one},{one}]"),
    (`"rewards":1.5`, `"rewards":2.5`),
    (`"rewards":1.5`, `"rewards":-1`),
    (`"rewards":1.5`, `"rewards":"NaN"`),
    (`"fading":`, `"ignored":`),
  )

  expect saved.contains(sound)
  expect json.try_decode<Bandit>(saved.replace(sound, broken)) is none
}

test "a save in which a decision from before the first fade is fresher than 1 is refused" {
  saved = json.encode(faded_twice(false)).replace(`"exponent":`, `"exponent":5,"was":`)
  expect json.try_decode<Bandit>(saved.replace(`"exponent":5`, `"exponent":1`)) is not none
  expect json.try_decode<Bandit>(saved) is none
}

test "a saved bandit that can't count another fade refuses it, and still takes rewards" {
  last = "\"kept\":\{\"fraction\":0.5,\"exponent\":{Int.min_value()}}"
  saved = json.encode(faded_twice(false)).replace(kept, last)
  var player = json.decode<Bandit>(saved)
  expect player.fade(0.5) fails :overflow
  expect json.encode(player) == saved
  expect player.freshness(each(0, 1000)) == 0.0
  expect player.report(0, 1.0) succeeds
}
