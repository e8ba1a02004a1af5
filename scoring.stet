// Estimates how another policy would have done, by inverse propensity scoring. Each logged reward
// is weighted by the policy's probability of the logged choice, divided by the log's own.
import math
import ./decision { Decision }
import ./lottery { Lottery }
import ./scaling

pub data Score {
  // The estimated reward for each decision. It's unbiased, but can fall outside the rewards' range.
  mean: F64,
  // The mean's standard error, which takes at least two decisions.
  standard_error: F64?,
  // The weighted average of the rewards. It's slightly biased, but usually much steadier.
  normalized_mean: F64,
  // How many decisions were scored, and how many unweighted ones they're worth as evidence.
  decisions: Int,
  effective_decisions: F64,
  // The decisions' mean weight, which is near 1 if the log has tried what the policy picks. Unless
  // it's from 0.9 to 1.1, trust neither the mean nor its error.
  average_weight: F64,
}

// What to do about a decision that has no reward. Skipping is only fair if whether a reward arrives
// has nothing to do with the choice or its outcome. If only successes are reported, count it as 0.
pub type Unreported = refuse | skip | count_as(F64)

pub type ScoreError =
  | no_chance(id: Int, name: Text)
  | wrong_lottery_size(id: Int)
  | no_reward(id: Int)
  | no_evidence
  | not_finite

pub ScoreError is Shown {
  fn text(self) -> Text {
    match self {
      :no_chance(id, name) => "the policy picks {name}, which had no chance in decision {id}"
      :wrong_lottery_size(id) => "the policy's lottery doesn't match decision {id}'s options"
      :no_reward(id) => "decision {id} has no reward, so say how to treat unreported decisions"
      :no_evidence => "no scored decision made a choice that the policy could have made"
      :not_finite => "the weighted rewards, or their sums or differences, aren't finite"
    }
  }
}

// Returns each decision's weight, from the name that a policy picks for it.
internal fn weigh_picks(log: [Decision], picks: [Text]) -> List<F64> {
  proved require picks.size == log.size
  claim if succeeds { result.size == log.size }
  claim (fails :no_chance(_, _)) == any at, entry in log { not had_chance(entry, picks[at]) }

  var weights = List<F64>()
  for at, entry in log {
    name = picks[at]
    if not gave_chance(entry, name) { fail ScoreError.no_chance(entry.id, name) }
    weights.push(if entry.option().name == name { weight(entry, 1, 1) } else { 0.0 })
  }

  weights
}

// Whether an eligible option had this name, and a probability above 0.
internal spec fn had_chance(entry: Decision, name: Str) -> Bool {
  any at, option in entry.options { option.name == name and entry.lottery.tickets[at] > 0 }
}

fn gave_chance(entry: Decision, name: Str) -> Bool {
  claim result == had_chance(entry, name)

  for at, option in entry.options {
    if option.name == name and entry.lottery.tickets[at] > 0 { return true }
  }

  false
}

// Returns each decision's weight, from a policy's probabilities for its options.
internal fn weigh_lotteries(log: [Decision], lotteries: [Lottery]) -> List<F64> {
  proved require lotteries.size == log.size
  claim if succeeds { result.size == log.size }
  claim (fails :no_chance(_, _) or fails :wrong_lottery_size(_))
    == any at, entry in log { not is_covered(entry, lotteries[at]) }

  var weights = List<F64>()
  for at, entry in log {
    odds = lotteries[at]
    check_covered(entry, odds)
    weights.push(weight(entry, odds.tickets[entry.chosen], odds.total))
  }

  weights
}

// Whether the log gave a chance to every option that the policy does.
internal spec fn is_covered(entry: Decision, odds: Lottery) -> Bool {
  odds.tickets.size == entry.options.size
    and every at, count in odds.tickets { count == 0 or entry.lottery.tickets[at] > 0 }
}

fn check_covered(entry: Decision, odds: Lottery) {
  claim succeeds == is_covered(entry, odds)
  claim succeeds or fails :no_chance(_, _) or fails :wrong_lottery_size(_)

  if odds.tickets.size != entry.options.size { fail ScoreError.wrong_lottery_size(entry.id) }
  for at, count in odds.tickets {
    if count > 0 and entry.lottery.tickets[at] == 0 {
      fail ScoreError.no_chance(entry.id, entry.options[at].name)
    }
  }
}

// A decision's weight, if the policy gives its choice `tickets` out of `total`. The products are
// exact, so a policy that's the same as the log's gets a weight of exactly 1.
fn weight(entry: Decision, tickets: Int, total: Int) -> F64 {
  F64(i128(tickets) * entry.lottery.total) / F64(i128(total) * entry.lottery.tickets[entry.chosen])
}

// What's proved of every score that's given.
internal spec fn is_sound(score: Score, log: [Decision], unreported: Unreported) -> Bool {
  is_finite(score) and counts_decisions(score, log, unreported)
}

// What's only tested of every score, since the prover can't see into the sums. It's claimed of each
// public call, and not of `summarize`, whose test would make up weights that no log could have.
internal spec fn has_sound_weight(score: Score) -> Bool {
  0.0 <= score.average_weight < F64.infinity()
}

// Whether a reward is missing, and the caller hasn't said what to do about that.
internal spec fn lacks_reward(log: [Decision], unreported: Unreported) -> Bool {
  unreported is :refuse and log.any(entry => entry.reward is none)
}

// Whether a score counts every decision, unless the caller asked to skip those with no reward, and
// hasn't made up a reward unasked.
spec fn counts_decisions(score: Score, log: [Decision], unreported: Unreported) -> Bool {
  rewarded = log.count(entry => entry.reward is not none)
  match unreported {
    :refuse => score.decisions == rewarded == log.size
    :skip => score.decisions == rewarded
    :count_as(_) => score.decisions == log.size
  }
}

// Whether both means and the error are finite.
spec fn is_finite(score: Score) -> Bool {
  score.mean.is_finite()
    and score.normalized_mean.is_finite()
    and (score.standard_error else 0.0).is_finite()
}

internal fn summarize(log: [Decision], all_weights: [F64], unreported: Unreported) -> Score {
  proved require all_weights.size == log.size
  claim succeeds or fails :no_reward(_) or fails :no_evidence or fails :not_finite
  claim if succeeds { is_sound(result, log, unreported) }
  claim (fails :no_reward(_)) == lacks_reward(log, unreported)

  scored = gather(log, all_weights, unreported)
  scored.check_evidence()
  score = plain_score(scored)
  check_finite(score)
  score
}

// Like `summarize`, but each decision counts by its share of the scored decisions' freshness.
internal fn summarize_recent(
  log: [Decision],
  all_weights: [F64],
  freshness: [F64],
  unreported: Unreported,
) -> Score {
  proved require all_weights.size == log.size and freshness.size == log.size
  claim succeeds or fails :no_reward(_) or fails :no_evidence or fails :not_finite
  claim if succeeds { is_sound(result, log, unreported) }
  claim (fails :no_reward(_)) == lacks_reward(log, unreported)

  scored = gather(log, all_weights, unreported)
  (fresh, shares) = scored.without_stale(of_scored(log, freshness, unreported))
  fresh.check_evidence()

  // A log that the plain score refuses gets no recent score either, whatever the freshness.
  check_finite(plain_score(scored))

  score = recent_score(fresh, shares, decisions: scored.weights.size)
  check_finite(score)
  score
}

// The decisions that a score is made from.
type Scored { weights: List<F64>, weighted_rewards: List<F64> }
  claim @weights.size == @weighted_rewards.size

fn gather(log: [Decision], all_weights: [F64], unreported: Unreported) -> Scored {
  proved require all_weights.size == log.size
  claim if succeeds {
    result.weights.size == log.count(entry => not is_skipped(entry, unreported))
  }

  claim succeeds or fails :no_reward(_)
  claim fails == lacks_reward(log, unreported)

  var weights = with_room(log.size), weighted_rewards = with_room(log.size)
  for at, entry in log {
    if is_skipped(entry, unreported) { continue }
    weighted_rewards.push(all_weights[at] * reward_of(entry, unreported))
    weights.push(all_weights[at])
  }

  Scored { weights, weighted_rewards }
}

fn is_skipped(entry: Decision, unreported: Unreported) -> Bool {
  unreported is :skip and entry.reward is none
}

fn reward_of(entry: Decision, unreported: Unreported) -> F64 {
  if entry.reward is some(reward) { return reward }
  :count_as(assumed) = unreported else fail ScoreError.no_reward(entry.id)
  assumed
}

// Takes a number for each decision, and returns those of the decisions that are scored.
fn of_scored(log: [Decision], numbers: [F64], unreported: Unreported) -> List<F64> {
  proved require numbers.size == log.size
  claim result.size == log.count(entry => not is_skipped(entry, unreported))

  var kept = with_room(log.size)
  for at, entry in log {
    if not is_skipped(entry, unreported) { kept.push(numbers[at]) }
  }

  kept
}

// Returns the decisions whose freshness is above 0, and that freshness.
fn Scored.without_stale(self, freshness: [F64]) -> (Scored, List<F64>) {
  proved require freshness.size == @weights.size
  claim result.1.size == result.0.weights.size

  size = freshness.size
  var weights = with_room(size), weighted_rewards = with_room(size), shares = with_room(size)
  for at, share in freshness {
    if share == 0.0 { continue }
    weights.push(@weights[at])
    weighted_rewards.push(@weighted_rewards[at])
    shares.push(share)
  }

  (Scored { weights, weighted_rewards }, shares)
}

fn with_room(size: Size) -> List<F64> {
  var numbers = List<F64>()
  numbers.reserve(size)
  numbers
}

fn check_finite(score: Score) {
  if not score.mean.is_finite() or not score.normalized_mean.is_finite() {
    fail ScoreError.not_finite
  }

  if score.standard_error is some(error) and not error.is_finite() { fail ScoreError.not_finite }
}

fn Scored.check_evidence(self) {
  if @weights.all(weight => weight == 0.0) { fail ScoreError.no_evidence }
}

fn plain_score(scored: Scored) -> Score {
  claim result.decisions == scored.weights.size

  Scored { weights, weighted_rewards } = scored
  count = F64(weights.size)
  total = math.exact_sum(weighted_rewards)
  total_weight = math.exact_sum(weights)
  Score {
    mean: total / count,
    standard_error: error_of_mean(weighted_rewards, total / count),
    normalized_mean: total / total_weight,
    decisions: weights.size,
    effective_decisions: total_weight * total_weight / math.dot(weights, weights),
    average_weight: total_weight / count,
  }
}

fn error_of_mean(weighted_rewards: [F64], mean: F64) -> F64? {
  if weighted_rewards.size < 2 { return none }

  // Squares of the deviations themselves could underflow or overflow, so they're measured in a unit
  // near the largest. `scaling.rescale` would be slower, since it needs a list of them to edit.
  var largest = 0.0
  for reward in weighted_rewards { largest = max(largest, (reward - mean).abs()) }
  unit = scaling.unit_near(largest)

  count = F64(weighted_rewards.size)
  squares = math.sum_of(weighted_rewards, reward => ((reward - mean) / unit).powi(2))
  unit * (squares / (count - 1.0) / count).sqrt()
}

// Each decision counts by its share, which can be in any unit.
fn recent_score(take scored: Scored, take shares: List<F64>, decisions: Int) -> Score {
  require shares.size == scored.weights.size
  claim result.decisions == decisions

  // Freshness and rewards can each be of any size, so their products could underflow or overflow.
  _ = scaling.rescale(edit shares)
  exponent = scaling.rescale(edit scored.weighted_rewards)
  var evidence = List.filled_by(shares.size, at => shares[at] * scored.weights[at])

  total = math.exact_dot(shares, scored.weighted_rewards)
  total_share = math.exact_sum(shares)
  total_evidence = math.exact_sum(evidence)
  error = error_of_weighted_mean(shares, scored.weighted_rewards)

  // The decisions that agree with the policy may all be far staler than the rest.
  _ = scaling.rescale(edit evidence)
  Score {
    mean: (total / total_share).ldexp(exponent),
    standard_error: error.map(scaled => scaled.ldexp(exponent)),
    normalized_mean: (total / total_evidence).ldexp(exponent),
    decisions,
    effective_decisions: math.exact_sum(evidence).powi(2) / math.dot(evidence, evidence),
    average_weight: total_evidence / total_share,
  }
}

// Returns √(Σ p(wr − mean)² × Q / (1 − Q)), where wr is a weighted reward, p is a share over their
// total, and Q is Σ p². If one p is nearly 1, then 1 − Q and that deviation are tiny, and finding
// them by plain subtraction would leave only rounding.
fn error_of_weighted_mean(shares: [F64], weighted_rewards: [F64]) -> F64? {
  require shares.size == weighted_rewards.size

  if weighted_rewards.size < 2 { return none }
  freshest = try shares.find_max_by(share => share)
  offsets = weighted_rewards.map(reward => reward - weighted_rewards[freshest])
  total = math.exact_sum(shares)
  mean = math.exact_dot(shares, offsets) / total
  squares = math.sum_of_pairs(shares, offsets, (share, offset) => share * (offset - mean).powi(2))

  // 1 − Q is the sum of the products of every two different p's.
  var pairs = 0.0, earlier = 0.0
  for share in shares {
    pairs += 2.0 * share * earlier
    earlier += share
  }

  (squares / pairs * (math.dot(shares, shares) / total)).sqrt()
}
