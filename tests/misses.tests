// Checks the call that reports a 0 for the decisions that are still waiting.
import bandit { Bandit, RewardRange, Settings }
import json
import random
import ./shared/helpers {
  decide, expect_estimate, exploring, lottery, no_features, read_back, small,
}
import ./shared/offers { a, b, only }

fn rewards(player: Bandit) -> List<F64?> { player.log.map(entry => entry.reward) }

test "only the waiting decisions below the id become misses, and only once" {
  var player = Bandit(no_features, 1)
  decide(edit player, 4)
  player.report(1, 6.0)
  expect player.report_misses(3) == 2
  expect rewards(player) == [0.0, 6.0, 0.0, none] and player.rewards_learned() == 3
  expect_estimate(player, 1.5, 1.0 / 4.0)

  saved = json.encode(player)
  expect player.report_misses(3) == 0
  expect player.report(0, 1.0) fails :already_reported
  expect json.encode(player) == saved

  player.report(3, 4.0)
  expect_estimate(player, 2.0, 1.0 / 5.0)
}

test "any id will do, and none covers a decision that's made later" {
  var player = Bandit(no_features, 1)
  expect player.report_misses(5) == 0

  decide(edit player, 2)
  saved = json.encode(player)
  expect player.report_misses(each(0, -1, Int.min_value())) == 0
  expect json.encode(player) == saved
  expect player.report_misses(Int.max_value()) == 2 and player.next_id == 2

  decide(edit player, 1)
  expect rewards(player) == [0.0, 0.0, none]
  player.report(2, 4.0)
  expect_estimate(player, 1.0, 1.0 / 4.0)
}

test "removed and skipped ids aren't misses, even after a save" {
  var original = Bandit(no_features, 1)
  decide(edit original, 2)
  _ = original.remove_before(1)
  original.skip_to(100)
  decide(edit original, 2)
  var player = read_back(original)
  expect player.report_misses(50) == 1
  expect player.report_misses(101) == 1
  expect rewards(player) == [0.0, 0.0, none] and player.rewards_learned() == 2
  expect_estimate(player, 0.0, 1.0 / 3.0)
  expect player.report(0, 1.0) fails :removed
  expect player.report(50, 1.0) fails :unknown_decision
}

test "a miss counts by its decision's freshness" {
  var player = Bandit(no_features, 1)
  for keep in [0.0, 0.5] {
    decide(edit player, 1)
    player.fade(keep)
  }

  decide(edit player, 1)
  player.report(2, 5.0)
  expect player.report_misses(3) == 2
  expect_estimate(player, 2.0, 2.0 / 5.0)
  expect player.fresh_rewards() == 1.5 and player.rewards_learned() == 3
  expect player.log.map(entry => player.freshness(entry.id)) == [0.0, 0.5, 1.0]
}

test "the scores count a miss like any other reward" {
  var player = Bandit(exploring, 2)
  expect List.filled_by(3, _ => player.choose([], [a, b]).name) == ["a", "b", "a"]
  player.report(0, 1.0)
  expect bandit.score(player.log, (_, _) => "a") fails :no_reward(_)

  var by_hand = copy player
  for id in [1, 2] { by_hand.report(id, 0.0) }
  expect player.report_misses(3) == 2
  expect json.encode(player) == json.encode(by_hand)

  always_a = lottery([1, 0])
  score = each(
    bandit.score(player.log, (_, _) => "a"),
    bandit.score_random(player.log, (_, _) => always_a),
    player.score_recent((_, _) => "a"),
    player.score_recent_random((_, _) => always_a),
  )

  expect score.mean.is_near(2.0 / 3.0, 1e-12) and score.decisions == 3
  [of_a, of_b] = player.estimates([], [a, b]) else panic("there are two")
  expect of_a.expected.is_near(5.0 / 13.0, 1e-12) and of_b.expected.is_near(1.0 / 13.0, 1e-12)
}

// Decision 0 has the highest reward of this range, and decisions 1 and 2 are waiting.
fn rewarded_once(lowest: F64, highest: F64) -> Bandit {
  var player = Bandit(Settings { ..no_features, reward_range: RewardRange { lowest, highest } }, 1)
  decide(edit player, 3)
  player.report(0, highest)
  player
}

test "a range that leaves out 0 refuses misses, if there are any" {
  (lowest, highest) = each((1.0, 5.0), (-5.0, -1.0), (5e-324, 1.0), (-1.0, -5e-324))
  var player = rewarded_once(lowest, highest)
  player.fade(each(1.0, 0.0))
  saved = json.encode(player)
  expect player.report_misses(each(2, 3)) fails :out_of_range
  expect player.report_misses(1) == 0
  expect json.encode(player) == saved
}

test "a range that ends at 0 takes misses" {
  (lowest, highest) = each((0.0, 1.0), (-1.0, 0.0), (-1.0, -0.0), (0.0, 0.0))
  var player = rewarded_once(lowest, highest)
  expect player.report_misses(3) == 2
}

// The fit's prediction overflows where x is 1000, and is fine where it's 0.
test "if one miss would overflow the fit, none is reported" {
  var player = Bandit(Settings { ..no_features, situation_size: 1 }, 1)
  for x in [1.0, 0.0, 1000.0, 0.0] { _ = player.choose([x], [only]) }
  player.report(0, F64.max_value())
  player.fade(each(1.0, 0.5))

  saved = json.encode(player)
  expect player.report_misses(each(3, 4)) fails :overflow
  expect json.encode(player) == saved
  expect player.report_misses(2) == 1

  saved_again = json.encode(player)
  expect player.report_misses(each(3, 4)) fails :overflow
  expect json.encode(player) == saved_again

  // Removing that decision lets the later ones through.
  _ = player.remove_before(3)
  expect player.report_misses(4) == 1
}

// The order and the freshness show in the rounding, so the saves have to match to the last bit.
test "it's the same as reporting each 0 by hand, oldest first" (seed: Int) {
  var world = random.new(seed)
  var player = Bandit(small, seed)
  for _ in 0..60 {
    id = player.next_id - world.between(-1, 8)
    match world.below(12) {
      0 => player.fade([0.0, 1e-200, world.float(), world.float()][world.below(4)])
      1 => player.skip_to(player.next_id + world.below(3))
      2 => _ = player.remove_before(id - 4)
      3 | 4 => player.report(id, world.normal()) catch _ {}
      5 => {
        var by_hand = copy player
        missed = player.log.filter(entry => entry.id < id and entry.reward is none)
        for entry in missed { by_hand.report(entry.id, 0.0) }
        expect player.report_misses(id) == missed.size
        expect json.encode(player) == json.encode(by_hand)
      }
      else => _ = player.choose([world.normal()], [a, b])
    }
  }
}
