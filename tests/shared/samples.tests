// Bandits with a history, and one record, which the tests use both whole and damaged.
import bandit { Bandit, RewardRange, Settings }
import random
import ./helpers { for_pair, small }
import ./offers { a, b, pair }

// Every third decision is left waiting for its reward.
pub fn play(edit player: Bandit, rounds: Size) {
  var world = random.new(player.next_id)
  for _ in 0..rounds {
    choice = player.choose([world.normal()], pair)
    if choice.id % 3 != 2 { player.report(choice.id, world.normal()) }
  }
}

pub fn played(rounds: Size) -> Bandit {
  var player = Bandit(small, 1)
  play(edit player, rounds)
  player
}

// Features this large soon make the model keep extra digits.
pub fn play_large(edit player: Bandit, rounds: Size) {
  var world = random.new(player.next_id)
  for round in 0..rounds {
    player.report(player.choose([1e4 * world.float()], pair).id, world.float())
    if round % 10 == 0 { player.fade(0.999) }
  }

  _ = player.remove_before(player.next_id)
}

// Decisions 0 and 1 are waiting.
pub fn with_range(lowest: F64, highest: F64) -> Bandit {
  reward_range = RewardRange { lowest, highest }
  var player = Bandit(Settings { ..for_pair, reward_range }, 1)
  for _ in 0..2 { _ = player.choose([], [a]) }
  player
}

// Decisions 0 and 1000 have their rewards, and the ids between them were skipped.
pub fn skipped_once() -> Bandit {
  var player = Bandit(for_pair, 1)
  _ = player.choose([], [a])
  player.skip_to(1000)
  player.report(player.choose([], [b]).id, 0.0)
  player.report(0, 1.0)
  player
}

// Decision 0 has a freshness of 0.25, and decision 1000 of 0.5.
pub fn faded_twice(is_prompt: Bool) -> Bandit {
  var player = Bandit(Settings { ..for_pair, regularization: 2.0 }, 1)
  _ = player.choose([], [a])
  if is_prompt { player.report(0, 8.0) }
  player.fade(0.5)
  player.skip_to(1000)
  _ = player.choose([], [b])
  if is_prompt { player.report(1000, 4.0) }
  player.fade(0.5)
  player
}

// One decision, as JSON.
pub const record = `{"id":7,"situation":[0.5],"options":[{"name":"a","features":[1]},`
  + `{"name":"b","features":[2]}],"lottery":{"tickets":[0,40],"total":40},"chosen":1,"reward":2.5}`
