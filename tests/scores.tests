// Compares the public scoring calls with the textbook formulas, on logs that no bandit need have
// made. It shares no code with scoring.stet.
import bandit { Decision, Score, ScoreError, Unreported }
import json
import random
import ./shared/helpers { expect_score, lottery }

// One decision, with the tickets that the log and the policy give to each of its options.
data Row { id: Int, logged: List<Int>, wanted: List<Int>, chosen: Int, reward: F64? }

// The situation is the row's position, so that a policy can look up its answer.
fn decision(position: Int, row: Row) -> Decision {
  options = List.filled_by(row.logged.size, at => "\{\"name\":\"{at}\",\"features\":[]}")
  json.decode<Decision>(
    "\{\"id\":{row.id},\"situation\":[{position}],\"options\":[{options.join(",")}],"
      + "\"lottery\":\{\"tickets\":{json.encode(row.logged)},\"total\":{row.logged.sum()}},"
      + "\"chosen\":{row.chosen},\"reward\":{json.encode(row.reward)}}"
  )
}

type Outcome = scored(Score) | refused(ScoreError)

fn textbook(rows: [Row], unreported: Unreported) -> Outcome {
  for row in rows {
    for at, count in row.wanted {
      if count > 0 and row.logged[at] == 0 { return :refused(:no_chance(row.id, "{at}")) }
    }
  }

  var count = 0, weights = 0.0, squared_weights = 0.0, total = 0.0, terms = List<F64>()
  for row in rows {
    if row.reward is none and unreported is :refuse { return :refused(:no_reward(row.id)) }
    filler = if unreported is :count_as(assumed) { some(assumed) } else { none }
    reward = (row.reward else filler) else continue
    weight = share(row.wanted, row.chosen) / share(row.logged, row.chosen)
    count += 1
    weights += weight
    squared_weights += weight * weight
    total += weight * reward
    terms.push(weight * reward)
  }

  if weights == 0.0 { return :refused(:no_evidence) }
  mean = total / F64(count)
  var variance = 0.0
  for term in terms { variance += (term - mean).powi(2) / F64(count - 1) }

  :scored(Score {
    mean,
    standard_error: if count == 1 { none } else { (variance / F64(count)).sqrt() },
    normalized_mean: total / weights,
    decisions: count,
    effective_decisions: weights.powi(2) / squared_weights,
    average_weight: weights / F64(count),
  })
}

fn share(tickets: [Int], at: Int) -> F64 { F64(tickets[at]) / F64(tickets.sum()) }

// The rewards in one log all have the same sign. Nothing then cancels, and the tolerance can be
// relative.
fn expect_outcome(found: Outcome, expected: Outcome) {
  (:scored(ours), :scored(theirs)) = (found, expected) else {
    expect found == expected
    return
  }

  expect_score(ours, theirs, error_slack: 1e-12 * theirs.mean.abs())
}

// Scores the policy with `score_random`, and then one that always takes its favorite with `score`.
fn expect_textbook_scores(rows: [Row], unreported: Unreported) {
  log = List.filled_by(rows.size, at => decision(at, rows[at]))
  by_lottery = Outcome.scored(
    bandit.score_random(log, (situation, _) => {
      lottery(row_of(rows, situation).wanted)
    }, unreported)
  ) catch e {
    :refused(e)
  }

  expect_outcome(by_lottery, textbook(rows, unreported))

  by_name = Outcome.scored(
    bandit.score(log, (situation, options) => {
      options[favorite(row_of(rows, situation))].name
    }, unreported)
  ) catch e {
    :refused(e)
  }

  certain = rows.map(row => Row {
    ..row,
    wanted: List.filled_by(row.wanted.size, at => if at == favorite(row) { 1 } else { 0 }),
  })

  expect_outcome(by_name, textbook(certain, unreported))
}

fn row_of(rows: [Row], situation: [F64]) -> Row {
  rows[situation[0].to_int() else panic("it's a position")]
}

fn favorite(row: Row) -> Int {
  row.wanted.find_max_by(count => count) else panic("no options")
}

// From 1 to about 2^59, with small counts the commonest, so that weights are of every size.
fn tickets(edit rng: random.Rng) -> Int { 1 + rng.below(1 << rng.below(1 + rng.below(60))) }

// Ids repeat, as they do in logs from several bandits. `gaps` is the chance of each kind of gap:
// an option with no chance that the policy may want, and a missing reward.
fn random_row(edit rng: random.Rng, scale: F64, gaps: (F64, F64)) -> Row {
  size = rng.between(1, 6)
  chosen = rng.below(size)
  logged = List.filled_by(size, at => {
    if at != chosen and rng.chance(0.2) { 0 } else { tickets(edit rng) }
  })

  var wanted = logged.map(count => {
    if rng.chance(if count > 0 { 0.7 } else { gaps.0 }) { tickets(edit rng) } else { 0 }
  })

  if wanted.sum() == 0 { wanted[chosen] = 1 }
  reward = if rng.chance(gaps.1) { none } else { some(scale * F64(rng.below(20)) / 7.0) }
  Row { id: rng.below(50), logged, wanted, chosen, reward }
}

fn treatments(scale: F64) -> List<Unreported> {
  [:refuse, :skip, :count_as(0.0), :count_as(2.5 * scale)]
}

test "short logs get the textbook's score or refusal" (seed: Int) {
  var rng = random.new(seed)
  scale = [1.0, -1.0, 1e-30, -1e30][rng.below(4)]
  gaps = ([0.0, 0.2][rng.below(2)], [0.0, 0.3][rng.below(2)])
  rows = List.filled_by(rng.below(8), _ => random_row(edit rng, scale, gaps))
  for unreported in treatments(scale) { expect_textbook_scores(rows, unreported) }
}

test "a long log gets the textbook's score" {
  var rng = random.new(1)
  rows = List.filled_by(3000, _ => random_row(edit rng, 1.0, (0.0, 0.1)))
  expect_textbook_scores(rows, each(Unreported.skip, :count_as(2.5)))

  // One gap at its very end is enough for a refusal.
  last = Row { id: 99, logged: [1, 0], wanted: [0, 1], chosen: 0, reward: 1.0 }
  expect_textbook_scores(rows + [last], :skip)
}

type Exponent = Int where -250 <= it <= 250

// This reaches sizes where the textbook's own squares would underflow or overflow.
test "a score is the same whatever unit the rewards are in" (seed: Int, exponent: Exponent) {
  unit = 10.0.powi(exponent)
  scaled = score_in(unit, seed)
  converted = Score {
    ..scaled,
    mean: scaled.mean / unit,
    standard_error: scaled.standard_error.map(error => error / unit),
    normalized_mean: scaled.normalized_mean / unit,
  }

  expect_outcome(:scored(converted), :scored(score_in(1.0, seed)))
}

// Scores an even choice among the options that had a chance. The seed decides all but the unit.
fn score_in(unit: F64, seed: Int) -> Score {
  var rng = random.new(seed)
  rows = List.filled_by(rng.between(1, 8), _ => random_row(edit rng, unit, (0.0, 0.0)))
  bandit.score_random(List.filled_by(rows.size, at => decision(at, rows[at])), (situation, _) => {
    lottery(row_of(rows, situation).logged.map(count => min(count, 1)))
  })
}
