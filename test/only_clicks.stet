// Reports only the clicks, and fails if `report_misses` isn't enough to find the best options.
import ../tests/shared/clicks { Run, share_of_best }

data ChoseBadly { seed: Int }

const run = Run { decisions: 20_000, judged_from: 10_000, misses: :on_timer(100) }

fn main() {
  for seed in 1..=3 {
    with_misses = share_of_best(run, seed)
    without = share_of_best(Run { ..run, misses: :unreported }, seed)
    Console.print("{with_misses} with the misses, and {without} without")
    if with_misses < 0.85 { fail ChoseBadly { seed } }
  }
}
