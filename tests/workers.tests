// Checks that workers which start from one save can have their logs scored together.
import bandit { Bandit, Decision, Option, Settings, one_hot }
import json

const settings = Settings { situation_size: 0, option_size: 2 }
const a = Option { name: "a", features: one_hot(0, 2) }
const b = Option { name: "b", features: one_hot(1, 2) }

// Starts a worker, as the README says to.
fn start(saved: Str, worker: Int) -> Bandit {
  var player = json.decode<Bandit>(saved)
  player.skip_to(1000 * worker)
  player
}

fn reward(name: Str) -> F64 {
  if name == "a" { 1.0 } else { 0.5 }
}

test "a thousand workers' logs give an option that's rarely chosen its true score" {
  set_time_limit(120s)
  var original = Bandit(settings, 1)
  for _ in 0..100 {
    for option in [a, b] {
      original.report(original.choose([], [option]).id, reward(option.name))
    }
  }

  _ = original.remove_before(original.next_id)
  saved = json.encode(original)
  var log = List<Decision>()
  for worker in 1..=1000 {
    var player = start(saved, worker)
    for _ in 0..20 {
      choice = player.choose([], [a, b])
      player.report(choice.id, reward(choice.name))
    }

    log.extend(player.log)
  }

  expect 0.4 <= bandit.score(log, (_, _) => "b").mean <= 0.6
}

test "whatever the save, workers choose as often as their logs say" (seed: Int, decisions: u8) {
  var original = Bandit(Settings { ..settings, exploration: bandit.Probability(1, 1) }, seed)
  for _ in 0..decisions % 8 { _ = original.choose([], [a, b]) }
  saved = json.encode(original)
  var wins = [0; 3]
  for worker in 1..=64 {
    var player = start(saved, worker)
    for edit count in wins { count += player.choose([], [a, b]).position }
  }

  // Each choice is logged at 1/2, and 16 is four standard deviations.
  expect wins.all(count => (count - 32).abs() <= 16)
}
