// Plays a million decisions in each of several drawn worlds, with features as large as the bandit
// accepts, and fails if any option's expected reward is over 0.001 from the exact fit's. To try
// other worlds, as slow/many_worlds.sh does, pass the first seed and the one after the last.
import bandit { Bandit, FeatureCount, Option, Settings, one_hot }
import big { Integer }
import random

const decisions = 1_000_000

data WrongEstimate { seed: Int, error: F64 }

data World {
  settings: Settings,
  situation_count: Size,
  // How much the situations differ. If it's little, they're like times in seconds.
  variety: F64,
  // The situations' size, and that of the options that are tried, as shares of what's accepted.
  situation_share: F64,
  tried_share: F64,
  is_one_hot: Bool,
  rewards: Rewards,
  keep: F64,
  fade_period: Size,
}

// Whether the chance of a reward is fixed, jumps halfway through, or differs with no pattern.
type Rewards = steady | jumping | uneven

// Few drawn worlds are like this. Its two situations are nearly the same but earn differently, so
// its weights are large and nearly cancel, and there's a fade after each decision.
const close_situations = World {
  settings: Settings { situation_size: 3, option_size: 3 },
  situation_count: 2,
  variety: 1e-7,
  situation_share: 1.0,
  tried_share: 1e-4,
  is_one_hot: false,
  rewards: :uneven,
  keep: 0.999_999,
  fade_period: 1,
}

fn pick<T: Copy>(edit rng: random.Rng, items: [T]) -> T { items[rng.below(items.size)] }

fn draw_world(edit rng: random.Rng) -> World {
  (keep, fade_period) = pick(edit rng, [
    (1.0, decisions),
    (1.0, decisions),
    (0.9, 100),
    (0.99, 1000),
    (0.999_999, 1),
    (9e-4, 450_000),
  ])

  World {
    settings: Settings {
      situation_size: FeatureCount.of(rng.below(4)) else panic("it's small"),
      option_size: FeatureCount.of(rng.between(2, 4)) else panic("it's small"),
      regularization: pick(edit rng, [1e-200, 1e-22, 1e-8, 1e-4, 1.0, 1.0, 1.0, 1e8]),
    },
    situation_count: pick(edit rng, [1, 2, 7, 200]),
    variety: pick(edit rng, [1.0, 1.0, 1e-3, 1e-7]),
    situation_share: pick(edit rng, [1.0, 1.0, 1e-1, 1e-2, 1e-3, 1e-4]),
    is_one_hot: rng.chance(0.5),
    tried_share: pick(edit rng, [1.0, 1.0, 1e-2, 1e-4, 1e-5, 1e-6]),
    rewards: pick(edit rng, Rewards.all),
    keep,
    fade_period,
  }
}

// Finds the largest size that `is_accepted`, to within 1%, without being told the limit.
fn largest(is_accepted: fn(F64) -> Bool) -> F64 {
  var size = 1e20
  while size > 1e-200 and not is_accepted(size) { size *= 0.99 }
  size
}

fn accepts(player: Bandit, situation_size: F64, option_size: F64) -> Bool {
  situation = List.filled(player.settings.situation_size, situation_size)
  option = Option { name: "any", features: List.filled(player.settings.option_size, option_size) }
  _ = player.estimates(situation, [option]) catch _ { return false }
  true
}

// The options are one-hot, or are mixtures whose parts add up to the same. Either way, only the
// regularization settles some of the weights. The last option is never tried, and is full size.
fn draw_options(world: World, edit rng: random.Rng, size: F64) -> List<Option> {
  count = world.settings.option_size
  List.filled_by(count + 1, at => {
    var parts = List.filled_by(count, _ => rng.float())
    if at < count {
      if world.is_one_hot { parts = one_hot(at, count) }
      total = parts.sum()
      for edit part in parts { part *= world.tried_share / total }
    }

    Option { name: "{at}", features: parts.map(part => part * size) }
  })
}

// The rewards for one option in one situation: their total freshness, and their total by it.
data Tally { situation: List<F64>, option: Option, freshness: F64 = 0.0, rewards: F64 = 0.0 }

// Returns how far the worst estimate is from the exact fit.
fn play(world: World, edit rng: random.Rng) -> F64 {
  var player = Bandit(world.settings, 1)
  size = world.situation_share * largest(size => accepts(player, size, 0.0))
  situations = List.filled_by(world.situation_count, _ => {
    List.filled_by(world.settings.situation_size, _ => size * (1.0 - world.variety * rng.float()))
  })

  options = draw_options(world, edit rng, largest(other => accepts(player, size, other)))
  var tallies = options.flat_map(option => situations.map(situation => Tally { situation, option }))
  chances = tallies.map(_ => rng.float())

  // The tallies' unit grows, in place of each of them fading.
  var unit = 1.0
  for round in 0..decisions {
    // One more option is tried from a third of the way through, and one or two never are.
    tried = options.size - if round < decisions / 3 { 3 } else { 2 }
    at = rng.below(max(tried, 1) * situations.size)
    chance = match world.rewards {
      :steady => 0.3
      :jumping => if round < decisions / 2 { 0.0 } else { 1.0 }
      :uneven => chances[at]
    }

    reward = if rng.chance(chance) { 1.0 } else { 0.0 }
    edit tally = tallies[at]
    id = player.choose(tally.situation, [copy tally.option]).id
    tally.freshness += unit
    tally.rewards += unit * reward

    // The reward that's just before a fade comes late.
    if (round + 1) % world.fade_period == 0 {
      player.fade(world.keep)
      unit /= world.keep
    }

    player.report(id, reward)
    if round % 1000 == 0 { _ = player.remove_before(id) }
    if unit > 1e100 or round == decisions - 1 {
      for edit other in tallies {
        other.freshness /= unit
        other.rewards /= unit
      }

      unit = 1.0
    }
  }

  weights = exact_weights(tallies, world.settings.regularization)
  var worst = 0.0
  for tally in tallies {
    found = player.estimates(tally.situation, [tally.option])[0].expected
    var expected = fixed(0.0)
    for at, term in terms(tally) { expected = expected.add(times(weights[at], term)) }
    worst = max(worst, (found - (expected.divide_to_float(fixed(1.0)) else F64.infinity())).abs())
  }

  worst
}

// The exact fit is worked out in whole numbers, with this many binary places.
const places = 900

fn fixed(number: F64) -> Integer {
  Integer.from_float(number.ldexp(places)) else panic("it's finite")
}

fn times(a: Integer, b: Integer) -> Integer { a.mul(b).shr(places) }

fn terms(tally: Tally) -> List<Integer> {
  ([1.0] + tally.situation).flat_map(x => {
    ([1.0] + copy tally.option.features).map(y => times(fixed(x), fixed(y)))
  })
}

// Solves the normal equations by Gauss-Jordan elimination. Each row ends with its right side.
fn exact_weights(tallies: [Tally], regularization: F64) -> List<Integer> {
  size = terms(tallies[0]).size
  var rows = List.filled(size, List.filled(size + 1, fixed(0.0)))
  for i in 0..size { rows[i][i] = fixed(regularization) }
  for tally in tallies {
    xs = terms(tally)
    parts = xs.map(x => times(fixed(tally.freshness), x)) + [fixed(tally.rewards)]
    for i, x in xs {
      for j, part in parts { rows[i][j] = rows[i][j].add(times(x, part)) }
    }
  }

  for pivot in 0..size {
    row = rows[pivot].map(item => {
      item.shl(places).div_rounded(rows[pivot][pivot], :half_even) else panic("it's above 0")
    })

    for edit other in rows {
      ratio = other[pivot]
      for j, item in row { other[j] = other[j].sub(times(ratio, item)) }
    }

    rows[pivot] = row
  }

  rows.map(row => row[size])
}

fn main() {
  ends = Env.args().map(arg => arg.to_int() else panic("a seed is a whole number"))
  seeds: List<Int> = match ends {
    [first, end] => List.filled_by(end - first, at => first + at)
    else => [4, 5, 7, 9, 10, 23]
  }

  var failure: WrongEstimate? = none
  for seed in seeds {
    var rng = random.new(seed)
    world = if seed % 20 == 3 { close_situations } else { draw_world(edit rng) }
    error = play(world, edit rng)
    Console.print("{error} off in world {seed}, {world}")
    if not (error <= 0.001) { failure = WrongEstimate { seed, error } }
  }

  if failure is some(wrong) { fail wrong }
}
