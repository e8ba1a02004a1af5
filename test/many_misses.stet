// Compares the time to report misses together with the time to report them one at a time. It
// wouldn't finish if each miss took a look through the log.
import bandit { Bandit, Option, Settings }
import bytes
import random

data WrongMisses {}

fn compare(situation_size: u8, option_size: u8, misses: Size, rounds: Size) {
  var player = Bandit(Settings { situation_size, option_size }, seed: 1), world = random.new(2)
  var by_hand = copy player, together = 0s, apart = 0s
  for _ in 0..rounds {
    first = player.next_id
    for _ in 0..misses {
      situation = List.filled_by(situation_size, _ => world.normal())
      option = Option { name: "only", features: List.filled_by(option_size, _ => world.normal()) }
      _ = player.choose(situation, [option])
      _ = by_hand.choose(situation, [option])
    }

    start = Clock.monotonic()
    if player.report_misses(player.next_id) != misses { fail WrongMisses {} }
    reported = Clock.monotonic()
    for id in first..by_hand.next_id { by_hand.report(id, 0.0) }
    together += reported - start
    apart += Clock.monotonic() - reported
  }

  weights = (Int(situation_size) + 1) * (Int(option_size) + 1)
  Console.print(
    "d = {weights}: {together / rounds} for {misses.with_noun("miss", "misses")}, "
      + "and {apart / rounds} one at a time"
  )

  if bytes.encode(player) != bytes.encode(by_hand) { fail WrongMisses {} }
}

fn main() {
  compare(0, 0, misses: 1_000_000, rounds: 1)
  for misses in [1, 100] {
    compare(10, 10, misses, rounds: 100)
    compare(50, 20, misses, rounds: 10)
  }
}
