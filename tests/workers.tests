// Checks that workers which start from one save can have their logs scored together.
import bandit { Bandit, Decision, Option, Settings, one_hot }
import json

const settings = Settings { situation_size: 0, option_size: 2 }
const a = Option { name: "a", features: one_hot(0, 2) }
const b = Option { name: "b", features: one_hot(1, 2) }

// Starts a worker, as the README says to.
fn start(saved: Str, worker: Int) -> Bandit {
  var player = json.decode<Bandit>(saved)
  player.skip_to(1000 * worker)
  player
}

fn reward(name: Str) -> F64 {
  if name == "a" { 1.0 } else { 0.5 }
}

test "a thousand workers' logs give an option that's rarely chosen its true score" {
  set_time_limit(120s)
  var original = Bandit(settings, 1)
  for _ in 0..100 {
    for option in [a, b] {
      original.report(original.choose([], [option]).id, reward(option.name))
    }
  }

  _ = original.remove_before(original.next_id)
  saved = json.encode(original)
  var log = List<Decision>()
  for worker in 1..=1000 {
    var player = start(saved, worker)
    for _ in 0..20 {
      choice = player.choose([], [a, b])
      player.report(choice.id, reward(choice.name))
    }

    log.extend(player.log)
  }

  expect 0.4 <= bandit.score(log, (_, _) => "b").mean <= 0.6
}
