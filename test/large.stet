// Times long runs and large models, and fails if the bandit didn't learn from them.
import bandit { Bandit, Lottery, Option, Settings }
import bytes
import random

data Shape { situation_size: u8, option_size: u8, options: Size, decisions: Size }
data DidNotLearn {}

fn features(edit rng: random.Rng, size: Size) -> List<F64> {
  List.filled_by(size, _ => 2.0 * rng.float() - 1.0)
}

fn run(shape: Shape) {
  Shape { situation_size, option_size, .. } = shape
  var player = Bandit(Settings { situation_size, option_size }, seed: 1), world = random.new(2)
  options = List.filled_by(shape.options, at => Option {
    name: "option {at}",
    features: features(edit world, option_size),
  })

  start = Clock.monotonic()
  for _ in 0..shape.decisions {
    situation = features(edit world, situation_size)
    choice = player.choose(situation, options)
    player.report(choice.id, situation[0] * options[choice.position].features[0])
  }

  played = Clock.monotonic()
  at_random = bandit.score_random(player.log, (_, offered) => Lottery.even(offered.size))
  scored = Clock.monotonic()
  Console.print("{shape}")
  Console.print("  {(played - start) / shape.decisions} to choose and report one decision")
  Console.print("  {scored - played} to score the log, whose score is {at_random.mean.to_fixed(3)}")

  _ = player.remove_before(player.next_id)
  Console.print("  {bytes.encode(player).size.with_commas()} bytes to save the model")

  situation = features(edit world, situation_size)
  for at, estimate in player.estimates(situation, options) {
    error = estimate.expected - situation[0] * options[at].features[0]
    if error.abs() > estimate.uncertainty { fail DidNotLearn {} }
  }
}

fn main() {
  run(Shape { situation_size: 4, option_size: 4, options: 4, decisions: 1_000_000 })
  run(Shape { situation_size: 10, option_size: 10, options: 20, decisions: 100_000 })
  run(Shape { situation_size: 50, option_size: 20, options: 100, decisions: 3000 })
  run(Shape { situation_size: 4, option_size: 4, options: 100_000, decisions: 30 })
}
