// A simulated site with two kinds of visitor and four options, for the scripts that check how well
// the bandit chooses.
import bandit { Bandit, Settings }
import random
import ./offers { numbered }

// How the bandit hears of a choice that wasn't clicked. The timer is the README's, and its period
// is in decisions.
pub type Misses = at_once | on_timer(period: Int) | unreported

pub data Run {
  decisions: Int,
  // The choices before this one aren't judged.
  judged_from: Int,
  misses: Misses,
  // There's a fade by this much after every 1,000 decisions.
  keep: F64 = 1.0,
  // From this decision on, the options' chances of a click are in reverse order.
  tastes_change_at: Int? = none,
}

// Returns how often the bandit chose the option that was likeliest to be clicked.
pub fn share_of_best(run: Run, seed: Int) -> F64 {
  var player = Bandit(Settings { situation_size: 1, option_size: 4 }, seed)
  var world = random.new(1000 + seed), best_choices = 0, noted = 0
  options = numbered(4)
  for round in 0..run.decisions {
    x = F64(world.below(2))
    var chances = [0.1 + 0.1 * x, 0.12, 0.08, 0.2 - 0.15 * x]
    if run.tastes_change_at is some(change) and round >= change { chances.reverse() }

    choice = player.choose([x], options)
    chance = chances[choice.position]
    if round >= run.judged_from and chances.all(other => other <= chance) { best_choices += 1 }
    if world.chance(chance) {
      player.report(choice.id, 1.0)
    } else if run.misses is :at_once {
      player.report(choice.id, 0.0)
    }

    if round % 1000 == 999 { player.fade(run.keep) }
    if run.misses is :on_timer(period) and (round + 1) % period == 0 {
      _ = player.report_misses(noted)
      _ = player.remove_before(noted)
      noted = player.next_id
    }
  }

  F64(best_choices) / F64(run.decisions - run.judged_from)
}
