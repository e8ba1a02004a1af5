// Follows the README on both misses and fading, with the longest wait for clicks that it allows,
// and fails if the bandit then chooses badly.
import ../tests/shared/clicks { Run, share_of_best }

data ChoseBadly { keep: F64, seed: Int }

// How many decisions there are between calls of the timer. A decision waits for up to two such
// periods, and the README allows a twentieth of the half-life.
fn timer_period(half_life: F64) -> Int { (half_life / 40.0).to_int() else panic("it's finite") }

fn main() {
  for keep in [0.9, 0.8, 0.97, 0.99] {
    period = timer_period(half_life: 1000.0 * 0.5.ln() / keep.ln())
    run = Run { decisions: 300_000, judged_from: 200_000, misses: :on_timer(period), keep }
    for seed in 1..=3 {
      share = share_of_best(run, seed)
      Console.print("{share} with a keep of {keep}")
      if share < 0.85 { fail ChoseBadly { keep, seed } }
    }
  }
}
