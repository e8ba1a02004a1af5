// Times fades, in a long log and in wide models. It wouldn't finish if a fade visited the log.
import bandit { Bandit, Option, Settings }
import bytes
import random
import ../tests/shared/offers { only }

data WrongAnswer { found: F64 }

const decisions = 1_000_000

fn expect_near(found: F64, expected: F64, tolerance: F64) {
  if not found.is_near(expected, tolerance) { fail WrongAnswer { found } }
}

fn fade_after_each_decision() {
  var original = Bandit(Settings { situation_size: 0, option_size: 0 }, seed: 1)
  options = [only]

  start = Clock.monotonic()
  for _ in 0..decisions {
    _ = original.choose([], options)
    original.fade(0.999)
  }

  chosen = Clock.monotonic()
  var player = bytes.try_decode<Bandit>(bytes.encode(original)) else panic("it didn't read back")
  restored = Clock.monotonic()
  for id in 0..decisions { player.report(id, 1.0) }
  reported = Clock.monotonic()
  recent = player.score_recent((_, _) => only.name)
  scored = Clock.monotonic()

  Console.print("{chosen - start} to choose and fade {decisions.with_commas()} times")
  Console.print("{restored - chosen} to save the bandit and read it back")
  Console.print("{reported - restored} to report the rewards")
  Console.print("{scored - reported} for a recent score")
  expect_near(player.estimates([], options)[0].expected, 0.999, 1e-9)
  expect_near(player.fresh_rewards(), 999.0, 1e-6)
  expect_near(recent.mean, 1.0, 1e-9)
  expect_near(recent.effective_decisions, 1999.0, 1e-6)
}

// Compares a fade with learning one reward for each of the model's weights.
fn time_fade(situation_size: u8, option_size: u8, rounds: Size) {
  var player = Bandit(Settings { situation_size, option_size }, seed: 1), world = random.new(2)
  weights = (Int(situation_size) + 1) * (Int(option_size) + 1)
  var learning = 0s, fading = 0s
  for _ in 0..rounds {
    ids = List.filled_by(weights, _ => {
      option = Option { name: "only", features: List.filled_by(option_size, _ => world.normal()) }
      player.choose(List.filled_by(situation_size, _ => world.normal()), [option]).id
    })

    start = Clock.monotonic()
    for id in ids { player.report(id, world.normal()) }
    learned = Clock.monotonic()
    player.fade(0.9)
    learning += learned - start
    fading += Clock.monotonic() - learned
  }

  Console.print(
    "{fading / rounds} to fade {weights} weights, and {learning / rounds} to learn as many"
  )
}

fn main() {
  fade_after_each_decision()
  time_fade(4, 4, rounds: 10_000)
  time_fade(10, 10, rounds: 300)
  time_fade(50, 20, rounds: 2)
}
