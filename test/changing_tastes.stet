// Plays in a world whose best options change, and fails if a bandit that fades doesn't follow them.
import bandit { Bandit, Settings }
import random
import ../tests/shared/offers { numbered }

data ChoseBadly { seed: Int }

// Returns how often it chose the best option, from 10,000 to 20,000 decisions after the change.
fn share_of_best(keep: F64, seed: Int) -> F64 {
  var player = Bandit(Settings { situation_size: 1, option_size: 4 }, seed)
  var world = random.new(1000 + seed), best_choices = 0
  options = numbered(4)
  for round in 0..70_000 {
    x = F64(world.below(2))
    var chances = [0.1 + 0.1 * x, 0.12, 0.08, 0.2 - 0.15 * x]
    if round >= 50_000 { chances.reverse() }

    choice = player.choose([x], options)
    chance = chances[choice.position]
    player.report(choice.id, if world.chance(chance) { 1.0 } else { 0.0 })
    if round >= 60_000 and chances.all(other => other <= chance) { best_choices += 1 }
    if round % 1000 == 999 { player.fade(keep) }
  }

  F64(best_choices) / 10_000.0
}

fn main() {
  for seed in 1..=3 {
    unfaded = share_of_best(1.0, seed)
    faded = share_of_best(0.9, seed)
    hasty = share_of_best(0.1, seed)
    Console.print("{unfaded} with no fades, {faded} with a keep of 0.9, and {hasty} with 0.1")
    if faded < 0.8 or unfaded >= faded or hasty >= faded { fail ChoseBadly { seed } }
  }
}
