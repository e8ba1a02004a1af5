// Checks that workers which start from one save can have their logs scored together.
import bandit { Bandit, Decision }
import json
import ./shared/helpers { exploring, for_pair, read_back, restart }
import ./shared/offers { a, b }

fn reward(name: Str) -> F64 {
  if name == "a" { 1.0 } else { 0.5 }
}

test "a thousand workers' logs give an option that's rarely chosen its true score" {
  set_time_limit(120s)
  var original = Bandit(for_pair, 1)
  for _ in 0..100 {
    for option in [a, b] {
      original.report(original.choose([], [option]).id, reward(option.name))
    }
  }

  _ = original.remove_before(original.next_id)
  saved = json.encode(original)
  var log = List<Decision>()
  for worker in 1..=1000 {
    var player = restart(saved, next_id: 1000 * worker, seed: worker)
    for _ in 0..20 {
      choice = player.choose([], [a, b])
      player.report(choice.id, reward(choice.name))
    }

    log.extend(player.log)
  }

  expect 0.4 <= bandit.score(log, (_, _) => "b").mean <= 0.6
}

test "whatever the save, workers choose as often as their logs say" (seed: Int, decisions: u8) {
  var original = Bandit(exploring, seed)
  for _ in 0..decisions % 8 { _ = original.choose([], [a, b]) }
  saved = json.encode(original)
  var wins = [0; 3]
  for worker in 1..=64 {
    var player = restart(saved, next_id: 1000 * worker, seed: worker)
    for edit count in wins { count += player.choose([], [a, b]).position }
  }

  // Each choice is logged at 1/2, and 16 is four standard deviations.
  expect wins.all(count => (count - 32).abs() <= 16)
}

fn choices(edit player: Bandit, count: Size) -> Text {
  List.filled_by(count, _ => player.choose([], [a, b]).name).join("")
}

test "a reseed changes the choices to come, and a save keeps them" {
  var original = Bandit(exploring, 1)
  expect choices(edit original, 3) == "bbb"
  before = original
  original.reseed(2)
  expect original.log == before.log
  expect original.estimates([], [a, b]) == before.estimates([], [a, b])

  var player = each(original, read_back(original))
  expect choices(edit player, 5) == "ababb"
  expect player.log[3..].map(entry => entry.id) == [3, 4, 5, 6, 7]
}

test "after a reseed, the draws are a new bandit's, for any seed" (first: i128, second: i128) {
  var player = Bandit(exploring, first), new = Bandit(exploring, second)
  player.report(player.choose([], [a, b]).id, 1.0)
  player.fade(0.5)
  player.reseed(second)
  expect choices(edit player, 20) == choices(edit new, 20)
}

test "only a seed's low 64 bits count" {
  seed = each(i128(2), (i128(1) << 64) + 2)
  var new = Bandit(exploring, seed), reseeded = Bandit(exploring, 1)
  reseeded.reseed(seed)
  expect choices(edit new, 8) == "ababbaba"
  expect choices(edit reseeded, 8) == "ababbaba"
}
