// Checks which options tie for best.
import bandit { Bandit, Option, Settings, one_hot }
import random

fn one_hot_options(size: Size) -> List<Option> {
  List.filled_by(size, at => Option { name: "{at}", features: one_hot(at, size) })
}

fn chances(player: Bandit, situation: [F64], options: [Option]) -> Text {
  lottery = player.lottery(situation, options)
  List.filled_by(options.size, at => "{lottery.probability(at)}").join(" ")
}

const five = Settings { situation_size: 2, option_size: 5 }

test "a new bandit gives one-hot options the same chance" {
  expect chances(Bandit(five, 1), each([0.4, 0.7], [0.1, 0.4]), one_hot_options(5))
    == "1/5 1/5 1/5 1/5 1/5"
}

test "the options that haven't been tried still tie" {
  var player = Bandit(five, 1)
  options = one_hot_options(5)
  player.report(player.choose([1.0, 0.0], options[..1]).id, 0.0)
  expect chances(player, [0.1, 0.3], options) == "1/100 99/400 99/400 99/400 99/400"
}

type Few = Int where 0 <= it <= 8
type Exponent = Int where -100 <= it <= 100

test "options that nothing tells apart get the same chance, in any shape and unit" (
  situation_size: Few,
  extra_options: Few,
  rounds: Few,
  exponent: Exponent,
  seed: Int,
) {
  var world = random.new(seed)
  unit = 10.0.pow(F64(exponent))
  option_size = 3 + extra_options
  options = one_hot_options(option_size)
  regularization = 0.1 + world.float()
  var player = Bandit(Settings { situation_size, option_size, regularization, optimism: unit }, 1)

  // Only the first option is ever tried.
  for _ in 0..=rounds {
    situation = List.filled_by(situation_size, _ => world.normal())
    untried = player.lottery(situation, options).tickets[1..]
    expect untried.all(count => count == untried[0])
    player.report(player.choose(situation, options[..1]).id, unit * world.normal())
  }
}
