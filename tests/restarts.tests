// Checks that ids stay safe when a bandit is restored from a save that's out of date.
import bandit { Bandit, Option }
import json
import random
import ./shared/helpers { for_pair, read_back, restart }
import ./shared/offers { a, b }
import ./shared/samples { skipped_once }

test "a late reward for a decision that a crash lost isn't learned for another" {
  var player = Bandit(for_pair, 1)
  expect player.choose([], [a]).id == 0
  saved = json.encode(player)
  expect player.choose([], [a]).id == 1

  player = restart(saved, next_id: 1000, seed: 1000)
  choice = player.choose([], [b])
  expect choice.id == 1000
  expect player.report(1, 1.0) fails :unknown_decision
  expect player.decision(1) is none
  expect player.report(choice.id, 0.0) succeeds
  expect player.report(0, 1.0) succeeds

  estimates = player.estimates([], [a, b])
  expect player.rewards_learned() == 2
  expect estimates[0].expected.is_near(0.625, 1e-15) and estimates[1].expected.is_near(0.125, 1e-15)
}

test "a skip that doesn't go forward changes nothing" {
  var player = skipped_once()
  saved = json.encode(player)
  expect player.skip_to(each(1000, -1, Int.min_value())) fails :backward
  expect player.skip_to(1001) succeeds
  expect json.encode(player) == saved
}

test "skips survive saving, and a skipped id is unknown until it's removed" {
  var original = skipped_once()
  original.skip_to(1_800_000_000_000_000)
  var player = read_back(original)
  expect player.choose([], [a]).id == 1_800_000_000_000_000
  expect player.remove_before(500).map(entry => entry.id) == [0]
  expect player.report(each(0, 499), 1.0) fails :removed
  expect player.report(each(500, 1001), 1.0) fails :unknown_decision
  expect player.report(1000, 1.0) fails :already_reported
}

test "a removal doesn't pass ids that are skipped after it" {
  var player = skipped_once()
  _ = player.remove_before(Int.max_value())
  player.skip_to(2000)
  expect player.report(1000, 1.0) fails :removed
  expect player.report(each(1001, 1999), 1.0) fails :unknown_decision
}

test "a skip to the largest Int leaves no ids, and waiting decisions still take rewards" {
  var player = skipped_once()
  waiting = player.choose([], [a])
  player.skip_to(Int.max_value())
  expect player.choose([], [a]) fails :overflow
  expect player.report(waiting.id, 1.0) succeeds
  expect player.remove_before(Int.max_value()).size == 3
}

test "skips change neither the choices nor a policy's score" {
  var steady = Bandit(for_pair, 1), skipper = Bandit(for_pair, 1), world = random.new(2)
  for _ in 0..100 {
    skipper.skip_to(skipper.next_id + 7)
    ours = steady.choose([], [a, b])
    theirs = skipper.choose([], [a, b])
    expect theirs == bandit.Choice { ..ours, id: 8 * ours.id + 7 }

    reward = world.float()
    steady.report(ours.id, reward)
    skipper.report(theirs.id, reward)
  }

  expect bandit.score(skipper.log, (_, _) => "a") == bandit.score(steady.log, (_, _) => "a")
}

// A report names a choice by its position among all that were handed out.
type Event = choose | report(u8) | remove_oldest | save | crash
type Events = List<Event> where it.size <= 40

test "whenever it crashes, ids only rise, and a reward reaches only its own decision" (
  events: Events,
) {
  var player = Bandit(for_pair, 1), saved = json.encode(player), ids = List<Int>()
  for time, event in events {
    // Each choice's option is named for the reward that it will get.
    match event {
      :choose => {
        id = player.choose([], [Option { ..a, name: "{ids.size}" }]).id
        expect ids.all(earlier => earlier < id)
        ids.push(id)
      }
      :report(pick) => if ids.size > 0 {
        at = Int(pick) % ids.size
        is_waiting = player.log.any(entry => entry.option().name == "{at}" and entry.reward is none)
        learned = player.rewards_learned()
        player.report(ids[at], F64(at)) catch _ {}
        expect player.rewards_learned() == if is_waiting { learned + 1 } else { learned }
      }
      :remove_oldest => if player.log.size > 0 { _ = player.remove_before(player.log[0].id + 1) }
      :save => saved = json.encode(player)
      :crash => player = restart(saved, next_id: time, seed: time)
    }

    for entry in player.log {
      if entry.reward is some(reward) { expect entry.option().name == "{reward}" }
    }
  }
}
