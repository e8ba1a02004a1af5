// Plays long runs with features that are large for their regularization, and fails unless each ends
// within 0.001 of the right expected rewards. tests/requests.tests has those that are too large.
import bandit { Bandit, Option, Settings }
import random
import ../tests/shared/offers { numbered }

data WrongRuns { count: Int }

const options: List<Option> = numbered(3)

data Run { title: Text, error: F64 }

fn new_player(regularization: F64) -> Bandit {
  Bandit(Settings { situation_size: 1, option_size: 3, regularization }, seed: 3)
}

fn choose(edit player: Bandit, x: F64, offered: [Option]) -> bandit.Choice {
  if player.log.size >= 1000 { _ = player.remove_before(player.next_id) }
  player.choose([x], offered)
}

fn worst_error(player: Bandit, x: F64, right: [F64]) -> F64 {
  var worst = 0.0
  for at, estimate in player.estimates([x], options) {
    worst = max(worst, (estimate.expected - right[at]).abs())
  }

  worst
}

// Offers the first two options in turn, and never the third.
fn take_turns(
  situation: fn(Int) -> F64,
  earns: fn(Int) -> Bool,
  asked: F64,
  right: [F64],
  regularization: F64 = 1.0,
) -> F64 {
  var player = new_player(regularization)
  for round in 0..1_000_000 {
    choice = choose(edit player, situation(round), [options[round % 2]])
    player.report(choice.id, if earns(round) { 1.0 } else { 0.0 })
  }

  worst_error(player, asked, right)
}

// Weighted sums of 1, x, x², the reward and x times the reward.
data Line { sums: [F64; 5] = [0.0; 5] }

fn Line.at(self, x: F64) -> F64 {
  [count, xs, squares, rewards, products] = @sums
  slope = (count * products - xs * rewards) / (count * squares - xs * xs)
  (rewards - slope * xs) / count + slope * x
}

// Offers all the options, and compares each with a least-squares line through its own rewards.
fn try_all(scale: F64) -> F64 {
  var player = new_player(1.0), world = random.new(103), lines = [Line {}; 3]
  for round in 0..3_000_000 {
    x = world.float()
    choice = choose(edit player, x * scale, options)
    reward = if world.chance(0.2 + 0.2 * F64(choice.position) * x) { 1.0 } else { 0.0 }
    player.report(choice.id, reward)
    for at, item in [1.0, x, x * x, reward, x * reward] { lines[choice.position].sums[at] += item }
    if round % 1000 == 999 {
      player.fade(0.99)
      for edit line in lines {
        for edit sum in line.sums { sum *= 0.99 }
      }
    }
  }

  worst_error(player, 0.5 * scale, lines.map(line => line.at(0.5)))
}

fn is_third(round: Int) -> Bool { round % 3 == 0 }

fn main() {
  thirds = [0.3333, 0.3333, 0.2222]
  halves = [0.5, 0.5, 0.3333]
  runs = [
    Run {
      title: "a regularization of 1e-6",
      error: take_turns(i => F64(i % 8 + 1) / 8.0, is_third, 0.5, thirds, 1e-6),
    },
    Run {
      title: "features up to 1e4",
      error: take_turns(i => F64(i % 8 + 1) * 1250.0, is_third, 5000.0, thirds),
    },
    Run {
      title: "features up to 1e4, and rewards that start halfway",
      error: take_turns(i => F64(i % 8 + 1) * 1250.0, i => i >= 500_000, 5000.0, halves),
    },
    Run { title: "fades, with features up to 1e4", error: try_all(1e4) },
  ]

  for run in runs { Console.print("{run.title}: {run.error} off") }

  count = runs.count(run => not (run.error <= 0.001))
  if count > 0 { fail WrongRuns { count } }
}
