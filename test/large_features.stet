// Plays long runs with features that are large for their regularization. It fails unless each is
// either refused as too large, or ends within 0.001 of the right expected rewards.
import bandit { Bandit, Option, RequestError, Settings }
import random
import ../tests/shared/offers { numbered }

data WrongRuns { count: Int }

const options: List<Option> = numbered(3)

// A run that's refused has no error.
data Run { title: Text, error: F64?, may_be_refused: Bool = true }

fn new_player(regularization: F64) -> Bandit {
  Bandit(Settings { situation_size: 1, option_size: 3, regularization }, seed: 3)
}

// Returns none if the request is refused as too large.
fn choose(edit player: Bandit, x: F64, offered: [Option]) -> bandit.Choice? {
  if player.log.size >= 1000 { _ = player.remove_before(player.next_id) }
  player.choose([x], offered) catch RequestError.too_large { return none }
}

fn worst_error(player: Bandit, x: F64, right: [F64]) -> F64 {
  var worst = 0.0
  for at, estimate in player.estimates([x], options) {
    worst = max(worst, (estimate.expected - right[at]).abs())
  }

  worst
}

// Offers the first two options in turn, and never the third. It fades after every 100 rounds.
fn take_turns(
  rounds: Int,
  situation: fn(Int) -> F64,
  earns: fn(Int) -> Bool,
  asked: F64,
  right: [F64],
  regularization: F64 = 1.0,
  keep: F64 = 1.0,
) -> F64? {
  var player = new_player(regularization)
  for round in 0..rounds {
    choice = try choose(edit player, situation(round), [options[round % 2]])
    player.report(choice.id, if earns(round) { 1.0 } else { 0.0 })
    if round % 100 == 99 { player.fade(keep) }
  }

  worst_error(player, asked, right)
}

// Weighted sums of 1, x, x², the reward and x times the reward.
data Line { sums: [F64; 5] = [0.0; 5] }

fn Line.at(self, x: F64) -> F64 {
  [count, xs, squares, rewards, products] = @sums
  slope = (count * products - xs * rewards) / (count * squares - xs * xs)
  (rewards - slope * xs) / count + slope * x
}

// Offers all the options, and compares each with a least-squares line through its own rewards.
fn try_all(scale: F64, regularization: F64) -> F64? {
  var player = new_player(regularization), world = random.new(103), lines = [Line {}; 3]
  for round in 0..3_000_000 {
    x = world.float()
    choice = try choose(edit player, x * scale, options)
    reward = if world.chance(0.2 + 0.2 * F64(choice.position) * x) { 1.0 } else { 0.0 }
    player.report(choice.id, reward)
    for at, item in [1.0, x, x * x, reward, x * reward] { lines[choice.position].sums[at] += item }
    if round % 1000 == 999 {
      player.fade(0.99)
      for edit line in lines {
        for edit sum in line.sums { sum *= 0.99 }
      }
    }
  }

  worst_error(player, 0.5 * scale, lines.map(line => line.at(0.5)))
}

fn is_third(round: Int) -> Bool { round % 3 == 0 }

fn main() {
  thirds = [0.3333, 0.3333, 0.2222]
  runs = [
    Run {
      title: "sizes in bytes",
      error: take_turns(10, i => F64(i % 7 + 1) * 1e8, is_third, 4e8, [0.4034, 0.4306, 0.2780]),
    },
    Run {
      title: "times in seconds",
      error: take_turns(
        10_000,
        i => 1.8e9 + F64(i),
        is_third,
        1.8e9 + 1e4,
        [0.3334, 0.3340, 0.2225],
        keep: 0.9,
      ),
    },
    Run {
      title: "a regularization of 1e-15",
      error: take_turns(100_000, i => F64(i % 7 + 1) / 8.0, is_third, 0.5, thirds, 1e-15),
    },
    Run {
      title: "a regularization of 1e-6",
      error: take_turns(1_000_000, i => F64(i % 8 + 1) / 8.0, is_third, 0.5, thirds, 1e-6),
      may_be_refused: false,
    },
    Run {
      title: "features up to 1e4",
      error: take_turns(1_000_000, i => F64(i % 8 + 1) * 1250.0, is_third, 5000.0, thirds),
      may_be_refused: false,
    },
    Run {
      title: "features up to 1e4, and rewards that start halfway",
      error: take_turns(1_000_000, i => F64(i % 8 + 1) * 1250.0, i => i >= 500_000, 5000.0, [
        0.5, 0.5, 0.3333,
      ]),
      may_be_refused: false,
    },
    Run { title: "fades, with features up to 1e12", error: try_all(1e12, 1.0) },
    Run { title: "fades, with a regularization of 1e-22", error: try_all(1.0, 1e-22) },
    Run {
      title: "fades, with features up to 1e4",
      error: try_all(1e4, 1.0),
      may_be_refused: false,
    },
  ]

  for run in runs {
    Console.print("{run.title}: {run.error.map(error => "{error} off") else "refused"}")
  }

  count = runs.count(run => not (run.error.map(error => error <= 0.001) else run.may_be_refused))
  if count > 0 { fail WrongRuns { count } }
}
