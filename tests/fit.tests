// Checks the fit through the public calls, at sizes and scales where a shortcut would show.
import bandit { Bandit, Option, Settings }
import json
import random
import ../plain { Sample }
import ./shared/helpers { small }
import ./shared/offers { only, pair }

// Returns a situation and two options.
fn request(edit rng: random.Rng, settings: Settings, scale: F64) -> (List<F64>, List<Option>) {
  situation = List.filled_by(settings.situation_size, _ => scale * rng.normal())
  options = List.filled_by(2, at => Option {
    name: "{at}",
    features: List.filled_by(settings.option_size, _ => scale * rng.normal()),
  })

  (situation, options)
}

fn expect_textbook_fit(settings: Settings, feature_scale: F64, reward_scale: F64) {
  var player = Bandit(settings, 1), rng = random.new(8), samples = List<Sample>()
  for _ in 0..40 {
    (situation, options) = request(edit rng, settings, feature_scale)
    choice = player.choose(situation, options)
    reward = reward_scale * rng.normal()
    player.report(choice.id, reward)
    samples.push(Sample { situation, option: options[choice.position].features, reward })
  }

  (situation, options) = request(edit rng, settings, feature_scale)
  for at, estimate in player.estimates(situation, options) {
    (expected, uncertainty) =
      plain.estimate(samples, settings.regularization, situation, options[at].features)
    expect estimate.expected.is_near(expected, 1e-9 * reward_scale)
    expect estimate.uncertainty.is_near(uncertainty, 1e-9 * uncertainty)
  }
}

test "the fit is the textbook's for tiny and huge features, rewards and regularizations" {
  (feature_scale, regularization) =
    each((1e-5, 1e-6), (0.01, 1e-9), (1.0, 1e-6), (1.0, 1e9), (30.0, 1.0))
  settings = Settings { situation_size: 2, option_size: 2, regularization }
  expect_textbook_fit(settings, feature_scale, reward_scale: each(1e-100, 1.0, 1e100))
}

test "the fit is the textbook's for a wide model" {
  (situation_size, option_size) = each((8, 9), (70, 0), (0, 70))
  expect_textbook_fit(Settings { situation_size, option_size }, 1.0, 1.0)
}

// With no features, the fit is the rewards' sum over their count plus the regularization.
test "with no fades, old rewards count in full, and the uncertainty goes on shrinking" {
  var player = Bandit(Settings { situation_size: 0, option_size: 0, regularization: 4.0 }, 1)
  for round in 0..50_000 {
    player.report(player.choose([], [only]).id, if round < 100 { 1000.0 } else { 1.0 })
    if round % 1000 == 0 { _ = player.remove_before(round) }
  }

  estimate = player.estimates([], [only])[0]
  expect estimate.expected.is_near((100_000.0 + 49_900.0) / 50_004.0, 1e-10)
  expect estimate.uncertainty.is_near(1.0 / 50_004.0.sqrt(), 1e-13)
}

// Its situations are large enough that the model widens rows while it learns the misses.
fn widened() -> Bandit {
  var player = Bandit(small, 1)
  for round in 0..200 {
    choice = player.choose([F64(round % 5) * 2500.0], [pair[round % 2]])
    if round % 4 == 0 { player.report(choice.id, 1.0) }
  }

  expect player.report_misses(200) == 150
  player
}

fn expect_pair_at_5000(player: Bandit, expected: [F64; 2], uncertainty: F64) {
  for at, estimate in player.estimates([5000.0], pair) {
    expect estimate.expected.is_near(expected[at], 1e-6)
    expect estimate.uncertainty.is_near(uncertainty, 1e-6)
  }
}

fn has_wide_rows(player: Bandit) -> Bool { json.encode(player).contains(`"lows"`) }

test "misses can widen the model's rows" {
  player = widened()
  expect_pair_at_5000(player, [0.496748, 0.001602], uncertainty: 0.099674)
  expect has_wide_rows(player)
}

test "a hard fade makes the rows narrow again" {
  var player = widened()
  player.fade(0.0001)
  expect_pair_at_5000(player, [0.334435, 0.000549], uncertainty: 8.178443)
  expect not has_wide_rows(player)
}

test "a fade by 0 leaves nothing of wide rows" {
  var player = widened()
  player.fade(0.0)
  expect player.estimates([5000.0], pair) == Bandit(small, 1).estimates([5000.0], pair)
  expect not has_wide_rows(player)
}
