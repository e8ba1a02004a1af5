// Plays in a world whose best options change, and fails if a bandit that fades doesn't follow them.
import ../tests/shared/clicks { Run, share_of_best }

data ChoseBadly { seed: Int }

// It's judged from 10,000 to 20,000 decisions after the change.
const run = Run {
  decisions: 70_000,
  judged_from: 60_000,
  misses: :at_once,
  tastes_change_at: 50_000,
}

fn main() {
  for seed in 1..=3 {
    unfaded = share_of_best(run, seed)
    faded = share_of_best(Run { ..run, keep: 0.9 }, seed)
    hasty = share_of_best(Run { ..run, keep: 0.1 }, seed)
    Console.print("{unfaded} with no fades, {faded} with a keep of 0.9, and {hasty} with 0.1")
    if faded < 0.8 or unfaded >= faded or hasty >= faded { fail ChoseBadly { seed } }
  }
}
