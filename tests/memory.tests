// Checks that memory goes by what's held. A test fails if its isolated work goes over its limit.
import bandit { Bandit, Decision, Settings }
import tasks
import ./shared/helpers { no_features }
import ./shared/offers { only }

// Keeps the last `window` decisions in the bandit, and collects the rest as they're handed over.
// Returns how many decisions there are in all.
fn archive(decisions: Int, window: Int, batch: Int) -> Int {
  var player = Bandit(no_features, 1)
  var batches = List<List<Decision>>()
  for round in 0..decisions {
    _ = player.choose([], [only])
    if round % batch == 0 { batches.push(player.remove_before(player.next_id - window)) }
  }

  batches.sum(removed => removed.size) + player.log.size
}

test "decisions that are handed over don't each hold as much memory as the whole log" {
  limits = tasks.Limits { memory: 4 << 20 }
  expect tasks.isolated(limits, () => archive(1000, window: 500, batch: 1)) == 1000
}

type Count = Int where 1 <= it <= 300

// One of these decisions takes about 250 bytes.
test "memory goes by the number of decisions, however they're removed" (
  window: Count,
  batch: Count,
) {
  decisions = window + 300
  limits = tasks.Limits { memory: 600 * decisions }
  expect tasks.isolated(limits, () => archive(decisions, window, batch)) == decisions
}

// Fades many times for each decision, and only keeps the last few decisions.
fn fade_often(decisions: Int) -> Int {
  var player = Bandit(no_features, 1)
  for _ in 0..decisions {
    player.report(player.choose([], [only]).id, 1.0)
    for _ in 0..4 { player.fade(0.99) }
    _ = player.remove_before(player.next_id - 3)
  }

  player.rewards_learned()
}

test "memory doesn't grow with the number of fades" {
  expect tasks.isolated(tasks.Limits { memory: 16 << 10 }, () => fade_often(5000)) == 5000
}

// The README gives 4d² bytes. The rest is for the weights, each row's list and the task itself.
fn expect_stated_size(settings: Settings) {
  d = (settings.situation_size + 1) * (settings.option_size + 1)
  limits = tasks.Limits { memory: 4 * d * d + 200 * d + 4096 }
  expect tasks.isolated(limits, () => Bandit(settings, 1).rewards_learned()) == 0
}

test "a wide model takes the memory that the README says" {
  expect_stated_size(Settings { situation_size: 63, option_size: 31 })
}

type Features = Int where 0 <= it <= 30

test "so does a model of any shape" (situation_size: Features, option_size: Features) {
  expect_stated_size(Settings { situation_size, option_size })
}
