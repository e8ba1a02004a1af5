// Reports only the clicks, and fails if `report_misses` isn't enough to find the best options.
import bandit { Bandit, Settings }
import random
import ../tests/shared/offers { numbered }

data ChoseBadly { seed: Int }

// Returns how often it chose the best option in decisions 10,000 to 19,999.
fn share_of_best(reports_misses: Bool, seed: Int) -> F64 {
  var player = Bandit(Settings { situation_size: 1, option_size: 4 }, seed)
  var world = random.new(1000 + seed), best_choices = 0, noted = player.next_id
  options = numbered(4)
  for round in 0..20_000 {
    x = F64(world.below(2))
    chances = [0.1 + 0.1 * x, 0.12, 0.08, 0.2 - 0.15 * x]
    choice = player.choose([x], options)
    chance = chances[choice.position]
    if world.chance(chance) { player.report(choice.id, 1.0) }
    if round >= 10_000 and chances.all(other => other <= chance) { best_choices += 1 }
    if reports_misses and round % 100 == 99 {
      _ = player.report_misses(noted)
      noted = player.next_id
    }
  }

  F64(best_choices) / 10_000.0
}

fn main() {
  for seed in 1..=3 {
    with_misses = share_of_best(true, seed)
    Console.print("{with_misses} with the misses, and {share_of_best(false, seed)} without")
    if with_misses < 0.85 { fail ChoseBadly { seed } }
  }
}
