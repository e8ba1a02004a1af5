// A video site learns which quality to start a stream in, and then asks its log how simpler rules
// would have done. The viewers are simulated, so each score can be set beside the true answer.
import bandit { Bandit, Lottery, Option, Probability, Score, Settings, one_hot }
import random

table Quality {
  low
  medium
  high
}

// The bandwidth is from 0 to 1. Features work best at about that size.
data Viewer { is_on_phone: Bool, bandwidth: F64 }

fn Viewer.features(self) -> List<F64> {
  [if @is_on_phone { 1.0 } else { 0.0 }, @bandwidth]
}

// Phones can't play the high quality.
fn Viewer.eligible(self) -> List<Option> {
  Quality.all
    .filter(quality => not (@is_on_phone and quality == :high))
    .map(quality => Option { name: quality.name, features: one_hot(Int(quality), 3) })
}

// The chance that a viewer watches to the end, which the bandit has to find out.
fn watch_rate(features: [F64], name: Str) -> F64 {
  [phone, bandwidth] = features else panic("a viewer has two features")
  match Quality.from_name(name) else panic("every option is a quality") {
    :low => 0.5 + 0.15 * phone
    :medium => 0.35 + 0.45 * bandwidth
    :high => 0.05 + 0.9 * bandwidth
  }
}

fn serve(edit player: Bandit, edit world: random.Rng, viewers: Size) {
  for _ in 0..viewers {
    viewer = Viewer { is_on_phone: world.chance(0.5), bandwidth: world.float() }
    choice = player.choose(viewer.features(), viewer.eligible())
    watched = world.chance(watch_rate(viewer.features(), choice.name))
    player.report(choice.id, if watched { 1.0 } else { 0.0 })
  }
}

fn favorite(player: Bandit, situation: [F64], options: [Option]) -> Text {
  tickets = player.lottery(situation, options).tickets
  options[tickets.find_max_by(count => count) else panic("a lottery isn't empty")].name
}

fn print_favorites(player: Bandit) {
  Console.print("What it learned to favor, as the bandwidth goes from 0.1 to 0.9:")
  for is_on_phone in [true, false] {
    var line: Text = if is_on_phone { "  phone " } else { "  laptop" }
    for bandwidth in [0.1, 0.3, 0.5, 0.7, 0.9] {
      viewer = Viewer { is_on_phone, bandwidth }
      line.add(favorite(player, viewer.features(), viewer.eligible()).pad_start(8))
    }

    Console.print(line)
  }
}

fn print_score(title: Str, score: Score, truth: F64) {
  error = score.standard_error else panic("the log has many decisions")
  found = "{score.mean.to_fixed(3)} ± {error.to_fixed(3)}"
  Console.print("  {title.pad_end(16)}{found}   (truly {truth.to_fixed(3)})")
}

// The true watch rate of a policy that picks evenly among the options that `picks` accepts.
fn true_rate(player: Bandit, picks: fn(Option) -> Bool) -> F64 {
  var total = 0.0
  for entry in player.log {
    picked = entry.options.filter(picks)
    for option in picked {
      total += watch_rate(entry.situation, option.name) / F64(picked.size)
    }
  }

  total / F64(player.log.size)
}

fn main() {
  settings = Settings { situation_size: 2, option_size: 3, exploration: Probability(1, 10) }
  var player = Bandit(settings, seed: 1), world = random.new(2)
  serve(edit player, edit world, 20_000)
  print_favorites(player)

  watched = player.log.count(entry => entry.reward == 1.0)
  Console.print("Its viewers watched to the end at a rate of {(F64(watched) / 2e4).to_fixed(3)}.")
  Console.print("What its log says of other policies:")
  for name in ["low", "medium", "high"] {
    score = bandit.score(player.log, (_, _) => name) catch e {
      Console.print("  {"always {name}".pad_end(16)}refused: {e}")
      continue
    }

    print_score("always {name}", score, true_rate(player, option => option.name == name))
  }

  at_random = bandit.score_random(player.log, (_, options) => Lottery.even(options.size))
  print_score("at random", at_random, true_rate(player, _ => true))
}
