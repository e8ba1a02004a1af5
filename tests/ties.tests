// Checks which options tie for best.
import bandit { Bandit, Option, Settings }
import random
import ./shared/helpers { chances }
import ./shared/offers { numbered }

const five = Settings { situation_size: 2, option_size: 5 }

test "a new bandit gives one-hot options the same chance" {
  expect chances(Bandit(five, 1).lottery(each([0.4, 0.7], [0.1, 0.4]), numbered(5)))
    == "1/5 1/5 1/5 1/5 1/5"
}

test "the options that haven't been tried still tie" {
  var player = Bandit(five, 1)
  options = numbered(5)
  player.report(player.choose([1.0, 0.0], options[..1]).id, 0.0)
  expect chances(player.lottery([0.1, 0.3], options)) == "1/100 99/400 99/400 99/400 99/400"
}

test "the options that haven't been tried still tie after fades" {
  var player = Bandit(five, 1)
  options = numbered(5)
  player.report(player.choose([1.0, 0.0], options[..1]).id, 0.0)
  for _ in 0..10 { player.fade(0.9) }

  expect chances(player.lottery([0.1, 0.3], options)) == "1/100 99/400 99/400 99/400 99/400"
}

type Few = Int where 0 <= it <= 8
type Exponent = Int where -100 <= it <= 100

test "options that nothing tells apart get the same chance, in any shape and unit" (
  situation_size: Few,
  extra_options: Few,
  rounds: Few,
  exponent: Exponent,
  seed: Int,
) {
  var world = random.new(seed)
  unit = 10.0.pow(F64(exponent))
  option_size = 3 + extra_options
  options = numbered(option_size)
  regularization = 0.1 + world.float()
  var player = Bandit(Settings { situation_size, option_size, regularization, optimism: unit }, 1)

  // Only the first option is ever tried.
  for _ in 0..=rounds {
    situation = List.filled_by(situation_size, _ => world.normal())
    untried = player.lottery(situation, options).tickets[1..]
    expect untried.all(count => count == untried[0])
    player.report(player.choose(situation, options[..1]).id, unit * world.normal())
  }
}

fn with_features(features: [F64]) -> List<Option> {
  List.filled_by(features.size, at => Option { name: "{at}", features: [features[at]] })
}

// It expects reward × (1 + x) / 3 of an option whose feature is x.
fn taught(reward: F64, optimism: F64 = 0.0) -> Bandit {
  var player = Bandit(Settings { situation_size: 0, option_size: 1, optimism }, 1)
  player.report(player.choose([], with_features([1.0])).id, reward)
  player
}

test "an option ties if it's short by at most 1e-12 of its expected reward, in any unit" {
  sign = each(1.0, -1.0)
  player = taught(sign * each(3.0, 3e-200, 3e200))
  expect chances(player.lottery([], with_features([1.0, 1.0 - sign * each(1e-13, 1.99e-12)])))
    == "1/2 1/2"
  expect chances(player.lottery([], with_features([1.0, 1.0 - sign * each(1e-10, 2.01e-12)])))
    == "39/40 1/40"
}

// At x = 1, the expected reward is -2 and the optimism adds 2. Their sum's slope is 0 there, and
// it's 3/4 × (x - 1)² nearby, which reaches 4e-12 at 2.309e-6 from 1.
test "both of an option's figures count toward a tie, even if they cancel" {
  player = taught(-3.0, optimism: 6.0.sqrt())
  expect chances(player.lottery([], with_features([1.0, 1.0 + 2.3e-6]))) == "1/2 1/2"
  expect chances(player.lottery([], with_features([1.0, 1.0 + 2.32e-6]))) == "1/40 39/40"
}

test "each option is compared with the highest alone" {
  options = with_features([1.0, 1.0 - 1.5e-12, 1.0 - 3e-12])
  expect chances(taught(3.0).lottery([], options)) == "59/120 59/120 1/60"
  expect chances(taught(3.0).lottery([], options.reversed())) == "1/60 59/120 59/120"
}

test "an option doesn't tie just because its figures are too large to add up" {
  player = taught(-1.5e308, optimism: 1.2e308)
  options = with_features([1.0, 0.0])
  worse = player.estimates([], options)[0]
  expect not (worse.expected.abs() + 1.2e308 * worse.uncertainty).is_finite()
  expect chances(player.lottery([], options)) == "1/40 39/40"
}
