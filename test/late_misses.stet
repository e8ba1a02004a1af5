// Follows the README on both misses and fading, with the longest wait for clicks that it allows,
// and fails if the bandit then chooses badly.
import bandit { Bandit, Settings }
import random
import ../tests/shared/offers { numbered }

data ChoseBadly { keep: F64, seed: Int }

// How many decisions there are between calls of the timer. A decision waits for up to two such
// periods, and the README allows a twentieth of the half-life.
fn timer_period(half_life: F64) -> Int { (half_life / 40.0).to_int() else panic("it's finite") }

// Returns how often it chose the best option in decisions 200,000 to 299,999.
fn share_of_best(keep: F64, seed: Int) -> F64 {
  period = timer_period(1000.0 * 0.5.ln() / keep.ln())
  var player = Bandit(Settings { situation_size: 1, option_size: 4 }, seed)
  var world = random.new(1000 + seed), best_choices = 0, noted = 0
  options = numbered(4)
  for round in 0..300_000 {
    x = F64(world.below(2))
    chances = [0.1 + 0.1 * x, 0.12, 0.08, 0.2 - 0.15 * x]
    choice = player.choose([x], options)
    chance = chances[choice.position]
    if world.chance(chance) { player.report(choice.id, 1.0) }
    if round >= 200_000 and chances.all(other => other <= chance) { best_choices += 1 }
    if round % 1000 == 999 { player.fade(keep) }
    if (round + 1) % period == 0 {
      _ = player.report_misses(noted)
      _ = player.remove_before(noted)
      noted = player.next_id
    }
  }

  F64(best_choices) / 100_000.0
}

fn main() {
  for keep in [0.9, 0.8, 0.97, 0.99] {
    for seed in 1..=3 {
      share = share_of_best(keep, seed)
      Console.print("{share} with a keep of {keep}")
      if share < 0.85 { fail ChoseBadly { keep, seed } }
    }
  }
}
