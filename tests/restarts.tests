// Checks that ids stay safe when a bandit is restored from a save that's out of date.
import bandit { Bandit, Option, Settings, one_hot }
import json

const settings = Settings { situation_size: 0, option_size: 2 }
const a = Option { name: "a", features: one_hot(0, 2) }
const b = Option { name: "b", features: one_hot(1, 2) }

// Starts again after a crash, as a service would.
fn restart(saved: Str) -> Bandit { json.decode<Bandit>(saved) }

test "a late reward for a decision that a crash lost isn't learned for another" {
  var player = Bandit(settings, 1)
  expect player.choose([], [a]).id == 0
  saved = json.encode(player)
  expect player.choose([], [a]).id == 1

  player = restart(saved)
  choice = player.choose([], [b])
  expect player.report(1, 1.0) fails :unknown_decision
  expect player.decision(1) is none
  expect player.report(choice.id, 0.0) succeeds
  expect player.report(0, 1.0) succeeds

  estimates = player.estimates([], [a, b])
  expect player.rewards_learned() == 2
  expect estimates[0].expected.is_near(0.625, 1e-15) and estimates[1].expected.is_near(0.125, 1e-15)
}

// A report names a choice by its position among all that were handed out.
type Event = choose | report(u8) | remove_oldest | save | crash
type Events = List<Event> where it.size <= 40

test "whenever it crashes, ids only rise, and a reward reaches only its own decision" (
  events: Events,
) {
  var player = Bandit(settings, 1), saved = json.encode(player), ids = List<Int>()
  for event in events {
    // Each choice's option is named for the reward that it will get.
    match event {
      :choose => {
        id = player.choose([], [Option { ..a, name: "{ids.size}" }]).id
        expect ids.all(earlier => earlier < id)
        ids.push(id)
      }
      :report(pick) => if ids.size > 0 {
        at = Int(pick) % ids.size
        is_waiting = player.log.any(entry => entry.option().name == "{at}" and entry.reward is none)
        learned = player.rewards_learned()
        player.report(ids[at], F64(at)) catch _ {}
        expect player.rewards_learned() == if is_waiting { learned + 1 } else { learned }
      }
      :remove_oldest => if player.log.size > 0 { _ = player.remove_before(player.log[0].id + 1) }
      :save => saved = json.encode(player)
      :crash => player = restart(saved)
    }

    for entry in player.log {
      if entry.reward is some(reward) { expect entry.option().name == "{reward}" }
    }
  }
}
