// A linear contextual bandit, which learns which option suits which situation, and estimates from
// its own log how another policy would have done.

pub module

import bytes { Bytes }
import json { Json }
import random
import ./decision
import ./fading { Fading, Kept, unfaded }
import ./lottery
import ./model { Model }
import ./probability
import ./request
import ./scoring
import ./ties

must only panic explicitly

pub type Decision = decision.Decision
pub type Estimate = model.Estimate
pub type FeatureCount = model.FeatureCount
pub type Lottery = lottery.Lottery
pub type Option = request.Option
pub type Probability = probability.Probability
pub type RequestError = request.RequestError
pub type Score = scoring.Score
pub type ScoreError = scoring.ScoreError
pub type Unreported = scoring.Unreported

pub type Regularization = F64 where it > 0.0 and it.is_finite()
pub type Optimism = F64 where it >= 0.0 and it.is_finite()

// Both ends are allowed.
pub data RewardRange { lowest: F64, highest: F64 }
  where lowest.is_finite() and highest.is_finite() and lowest <= highest

pub data Settings {
  // How many features describe a situation, and how many an option.
  situation_size: FeatureCount,
  option_size: FeatureCount,
  // How strongly the fit's weights are pulled toward 0.
  regularization: Regularization = 1.0,
  // An option's optimistic estimate is its expected reward plus this many times its uncertainty.
  optimism: Optimism = 1.0,
  // The probability that's shared evenly among all the eligible options.
  exploration: Probability = Probability(1, 20),
  // A reward outside this range is refused, since one wild reward can skew the fit for a long time.
  reward_range: RewardRange? = none,
}

spec fn Settings.allows(self, reward: F64) -> Bool {
  range = @reward_range else return true
  range.lowest <= reward <= range.highest
}

fn Settings.is_out_of_range(self, reward: F64) -> Bool {
  @reward_range is some(range) and (reward < range.lowest or reward > range.highest)
}

pub data Choice {
  // Pass this to `report`, with the reward. Each bandit counts from 0.
  id: Int,
  // The chosen option's name, and its position among those that were offered.
  name: Text,
  position: Int,
  // The probability with which it was chosen.
  probability: Probability,
}

pub type ReportError =
  | unknown_decision
  | already_reported
  | removed
  | not_finite
  | overflow
  | out_of_range

pub ReportError is Shown {
  fn text(self) -> Text {
    match self {
      :unknown_decision => "no decision has that id"
      :already_reported => "that decision's reward has already been reported"
      :removed => "that decision has been removed from the log"
      :not_finite => "the reward is NaN or infinite"
      :overflow => "the reward would make the fit too large for an F64"
      :out_of_range => "the reward is outside the bandit's reward_range"
    }
  }
}

pub type SkipError = | backward

pub SkipError is Shown {
  fn text(self) -> Text { "that id is below the next one, and ids can only rise" }
}

pub type FadeError = bad_keep | overflow

pub FadeError is Shown {
  fn text(self) -> Text {
    match self {
      :bad_keep => "keep has to be a number from 0 to 1"
      :overflow => "the fade would make the fit too large for an F64"
    }
  }
}

pub type Bandit {
  pub readonly settings: Settings,
  // The decisions that haven't been removed, oldest first.
  pub readonly log: List<Decision>,
  // The id that the next decision will get.
  pub readonly next_id: Int,
  // How many skipped ids `remove_before` has yet to pass.
  skipped_ids: Int = 0,
  // How many of the removed decisions had a reward.
  removed_rewards: Int,
  model: Model,
  rng: random.Rng,
  // This is none until the first fade.
  fading: Fading? = none,
  // The product of the fades when each decision was made. It lines up with the end of the log, and
  // leaves out the decisions from before the first fade.
  kept_at_choices: List<Kept> = [],
}
  claim @skipped_ids >= 0 and 0 <= @removed_rewards <= @next_id - @log.size - @skipped_ids
  claim every entry in @log { @next_id - @log.size - @skipped_ids <= entry.id < @next_id }
  claim have_rising_ids(@log)
  claim @model.situation_size == @settings.situation_size
  claim @model.option_size == @settings.option_size
  claim every entry in @log {
    entry.situation.size == @settings.situation_size
      and every option in entry.options { option.features.size == @settings.option_size }
  }

  // A reward outside the range is never logged.
  claim every entry in @log {
    if entry.reward is some(reward) { @settings.allows(reward) }
  }

  // The model has learned once for each decision that has a reward, and from nothing else.
  claim @model.observations == @removed_rewards + @log.count(entry => entry.reward is not none)

  // Fades take no memory, apart from a little for each logged decision.
  claim @kept_at_choices.size <= if @fading is none { 0 } else { @log.size }

  // Nothing is fresher than 1.
  tested claim if @fading is some(faded) {
    faded.can_have(@model.observations)
      and every earlier in @kept_at_choices { faded.can_follow(earlier) }
  }

  // Ids only rise, and one that was skipped or removed never becomes a decision.
  claim every pub method { @next_id >= old @next_id }
  claim every pub method {
    every id: Int {
      if id < old @next_id and (old self).decision(id) is none { @decision(id) is none }
    }
  }

  // A decision that has stopped waiting for its reward never waits again.
  claim every pub method {
    every id: Int {
      if (old self).is_closed(id) { @is_closed(id) }
    }
  }

  // A record that's in the log never changes, except to gain its reward.
  claim every pub method {
    every id: Int {
      if (old self).decision(id) is some(before) and @decision(id) is some(after) {
        after.is_later_version_of(before)
      }
    }
  }

  // Only a fade changes a decision's freshness.
  claim every pub method except [fade] {
    every id: Int {
      if (old self).freshness(id) is some(before) and @freshness(id) is some(after) {
        identical(after, before)
      }
    }
  }

  claim every pub method { identical(@settings, old @settings) }

// A bandit that's saved and read back goes on exactly as it would have. Its JSON only has
// `skipped_ids` if there are some, `fading` once it has been faded, `kept_at_choices` if a logged
// decision came after a fade, and the model's `lows` while it has wide rows.
pub Bandit is Json {
  is_saved = true
  omits_defaults = true
}

pub Bandit is Bytes

// The same seed and the same calls give the same choices.
pub fn Bandit.new(settings: Settings, seed: i128) -> Bandit {
  claim identical(result.settings, settings) and result.next_id == 0
  claim identical(result.rng, random.new(seed))
  claim before Model.new(_, _, regularization) { regularization == settings.regularization }

  Bandit {
    settings,
    log: [],
    next_id: 0,
    removed_rewards: 0,
    rng: random.new(seed),
    model: Model(settings.situation_size, settings.option_size, settings.regularization),
  }
}

// Returns the features of option number `at` of `size`, for options that have nothing but a name to
// tell them apart. They also suit a situation that's one of a few kinds.
pub fn one_hot(at: Int, size: Size) -> List<F64> {
  require 0 <= at < size
  claim result.size == size
  claim every other, feature in result {
    feature == if other == at { 1.0 } else { 0.0 }
  }

  List.filled_by(size, other => if other == at { 1.0 } else { 0.0 })
}

// Chooses one of the options, which are those that are eligible now, and logs the decision.
pub fn Bandit.choose(edit self, situation: [F64], options: [Option]) -> Choice fails RequestError {
  // A bad request is always refused, and a good one is never called bad.
  claim (old self).is_valid_request(situation, options)
    == (succeeds or fails :overflow or fails :too_many_tickets)
  claim if fails :too_many_tickets {
    @settings.exploration.denominator * options.size * options.size > Int.max_value()
  }

  // Only an eligible option is chosen.
  claim if succeeds {
    0 <= result.position < options.size and result.name == options[result.position].name
  }

  // The log gains a true record of the decision, under an id of its own.
  claim if succeeds {
    result.id == old @next_id
      and @next_id == old @next_id + 1
      and @log.size == old @log.size + 1
      and identical(@log[..old @log.size], old @log)
      and @log.last() is some(entry)
      and entry.id == result.id
      and identical(entry.situation, situation)
      and identical(entry.options, options)
      and entry.chosen == result.position
      and entry.probability() == result.probability
      and entry.reward is none
  }

  // A bandit that explores logs a chance for every eligible option, so it covers any policy.
  claim if succeeds and @settings.exploration.numerator > 0 {
    @log.last() is some(entry) and every count in entry.lottery.tickets { count > 0 }
  }

  // The lottery that's logged is the one that `lottery` gives, and the one that was drawn.
  claim if succeeds {
    @log.last() is some(entry) and entry.lottery == (old self).lottery(situation, options)
  }

  claim before Decision.new(_, _, _, logged, chosen) { Lottery.draw(logged, _) returned chosen }

  // It's drawn only once, since drawing until the answer suits would change the probabilities.
  claim Lottery.draw.calls.size <= 1
  claim before Lottery.draw(_, source) { identical(source, old @rng) }
  claim every Lottery.draw(drawn, source) returned chosen {
    @log.last() is some(entry)
      and entry.lottery == drawn
      and entry.chosen == chosen
      and identical(source, @rng)
  }

  claim identical(@model, old @model) and @first_id() == (old self).first_id()
  claim if fails { identical(self, old self) }

  // Unlike the module's `must` line, this covers counters, which a save can set to anything.
  claim never panics

  odds = @lottery(situation, options)
  if @next_id == Int.max_value() { fail RequestError.overflow }
  position = odds.draw(edit @rng)
  entry = Decision(@next_id, situation, options, odds, position)
  choice = Choice {
    id: entry.id,
    name: entry.option().name,
    position,
    probability: entry.probability(),
  }

  @log.push(entry)
  if @fading is some(faded) { @kept_at_choices.push(faded.kept) }
  @next_id += 1
  choice
}

// Learns from a decision's reward, where more is better. Rewards can arrive late and in any order.
pub fn Bandit.report(edit self, id: Int, reward: F64) fails ReportError {
  // A reward is accepted only once, and an open decision's is refused only for the number itself.
  claim if not (old self).is_open(id) {
    fails :unknown_decision or fails :already_reported or fails :removed
  }

  claim if (old self).is_open(id) {
    succeeds or fails :not_finite or fails :out_of_range or fails :overflow
  }

  // The reason is the true one, since a caller who retries takes `:already_reported` for success.
  spec is_removed = 0 <= id < (old self).first_id()

  claim (fails :removed) == is_removed
  claim (fails :unknown_decision) == ((old self).decision(id) is none and not is_removed)
  claim (fails :already_reported)
    == ((old self).decision(id) is some(asked) and asked.reward is not none)
  claim (fails :not_finite) == ((old self).is_open(id) and not reward.is_finite())
  claim (fails :out_of_range)
    == ((old self).is_open(id) and reward.is_finite() and not @settings.allows(reward))

  claim if succeeds {
    reward.is_finite() and identical(@decision(id)?.reward, some(reward))
  }

  claim if succeeds {
    @is_closed(id) and @rewards_learned() == (old self).rewards_learned() + 1
  }

  claim if fails { identical(self, old self) }
  claim @next_id == old @next_id and identical(@rng, old @rng)
  claim @first_id() == (old self).first_id()
  claim every other: Int {
    other == id or identical(@decision(other), (old self).decision(other))
  }

  // The model is taught this reward for the option that was chosen, in the situation that it met.
  // It counts by the decision's freshness, however late it is.
  claim before Model.learn(_, situation, features, taught, freshness, regularization) {
    (old self).decision(id) is some(asked)
      and identical(situation, asked.situation)
      and identical(features, asked.options[asked.chosen].features)
      and identical(taught, reward)
      and identical((old self).freshness(id), some(freshness))
      and regularization == old @settings.regularization
  }

  // A reward outside the range is never learned.
  claim before Model.learn(_, _, _, taught, _, _) { (old @settings).allows(taught) }

  claim never panics

  if 0 <= id < @first_id() { fail :removed }
  at = @position(id) else fail :unknown_decision
  freshness = @freshness_at(at)
  edit entry = @log[at]
  if entry.reward is not none { fail :already_reported }
  if not reward.is_finite() { fail :not_finite }
  if @settings.is_out_of_range(reward) { fail :out_of_range }
  features = entry.option().features
  if not @model.learn(entry.situation, features, reward, freshness, @settings.regularization) {
    fail :overflow
  }

  entry.set_reward(reward)
  if edit @fading is some(faded) { faded.add_reward(freshness) }
}

// Reports a reward of 0, oldest first, for each decision that's still waiting and whose id is below
// `before`, and returns how many there were. If `report` would refuse one, it reports none of them.
pub fn Bandit.report_misses(edit self, before: Int) -> Int fails ReportError {
  spec count = (old @log).count(entry => is_miss(entry, before))

  // It's refused only if there's a miss, and then only for the number itself.
  claim (fails :out_of_range) == (count > 0 and not @settings.allows(0.0))
  claim succeeds or fails :out_of_range or fails :overflow
  claim if count == 0 { succeeds }
  claim if fails or count == 0 { identical(self, old self) }

  // Each miss stays in the log with a reward of 0, and is counted.
  claim if succeeds {
    result == count and @rewards_learned() == (old self).rewards_learned() + count
  }

  claim if succeeds {
    every id: Int {
      if id < before and (old self).is_open(id) { identical(@decision(id)?.reward, some(0.0)) }
    }
  }

  // A reported reward is never replaced, and a decision that still has time is left as it was.
  claim every id: Int {
    if id >= before or not (old self).is_open(id) {
      identical(@decision(id), (old self).decision(id))
    }
  }

  // The ids, the settings and the draws to come stay as they were.
  claim identical(self, Bandit { ..old self, log: @log, model: @model, fading: @fading })
  claim @first_id() == (old self).first_id()

  // The model is taught each miss once, oldest first, and by its decision's freshness.
  claim if succeeds { Model.learn.calls.size == count }
  claim before Model.learn(_, situation, features, taught, freshness, regularization) {
    (old @log).filter(entry => is_miss(entry, before)).get(Model.learn.calls.size) is some(missed)
      and identical(situation, missed.situation)
      and identical(features, missed.options[missed.chosen].features)
      and identical(taught, 0.0)
      and identical((old self).freshness(missed.id), some(freshness))
      and regularization == old @settings.regularization
  }

  // A reward outside the range is never learned.
  claim before Model.learn(_, _, _, taught, _, _) { (old @settings).allows(taught) }

  claim never panics

  misses = find_misses(@log, before)

  // So the model's count of rewards can't overflow.
  prove misses.size + @log.count(entry => entry.reward is not none) <= @log.size by {
    counts_overlap(@log, entry => is_miss(entry, before), entry => entry.reward is not none)
  }

  if misses.is_empty() { return 0 }
  if @settings.is_out_of_range(0.0) { fail :out_of_range }

  // Even a 0 can overflow the fit, so nothing changes until a copy has learned them all.
  var model = @model, fading = @fading
  for done, at in misses {
    invariant model.observations == @model.observations + done and Model.learn.calls.size == done
    invariant identical(fading?.kept, @fading?.kept)

    entry = @log[at]
    freshness = @freshness_at(at)
    features = entry.option().features
    if not model.learn(entry.situation, features, 0.0, freshness, @settings.regularization) {
      fail :overflow
    }

    if edit fading is some(faded) { faded.add_reward(freshness) }
  }

  @model = model
  @fading = fading
  log_misses(edit @log, misses)
  misses.size
}

// Gives a reward of 0 to the decisions at these positions.
fn log_misses(edit log: [Decision], misses: [Int]) {
  proved require every at in misses { 0 <= at < log.size and log[at].reward is none }
  proved require every j in 0..misses.size {
    every i in 0..j { misses[i] < misses[j] }
  }

  claim every at, entry in log {
    entry.is_later_version_of((old log)[at])
      and identical(entry.reward, if misses.has(at) { some(0.0) } else { (old log)[at].reward })
  }

  claim log.count(entry => entry.reward is not none)
    == (old log).count(entry => entry.reward is not none) + misses.size

  for done, at in misses {
    invariant every other, entry in log {
      entry.is_later_version_of((old log)[other])
        and identical(
          entry.reward,
          if misses[..done].has(other) { some(0.0) } else { (old log)[other].reward },
        )
    }

    log[at].set_reward(0.0)
  }
}

spec fn is_miss(entry: Decision, before: Int) -> Bool { entry.id < before and entry.reward is none }

// Returns the positions of the decisions that have no reward and whose ids are below `before`.
fn find_misses(log: [Decision], before: Int) -> List<Int> {
  proved require have_rising_ids(log)
  claim every at in result { 0 <= at < log.size }
  claim every at, entry in log { result.has(at) == is_miss(entry, before) }
  claim every j in 0..result.size {
    every i in 0..j { result[i] < result[j] }
  }

  claim result.size == log.count(entry => is_miss(entry, before))
  claim every i, at in result {
    identical(log.filter(entry => is_miss(entry, before))[i], log[at])
  }

  proof ids_outpace_positions(log)
  var positions = List<Int>()
  for at, entry in log {
    if entry.id >= before { break }
    if entry.reward is none { positions.push(at) }
  }

  positions
}

// Multiplies the freshness of every decision so far by `keep`, so that its reward counts for less,
// even if it has yet to arrive.
pub fn Bandit.fade(edit self, keep: F64) fails FadeError {
  claim (fails :bad_keep) == not (0.0 <= keep <= 1.0)
  claim if keep == 1.0 { succeeds }
  claim if fails or keep == 1.0 { identical(self, old self) }

  // The log, the ids, the settings, the draws to come and the count of rewards stay as they were.
  claim identical(self, Bandit { ..old self, model: @model, fading: @fading })
  claim @rewards_learned() == (old self).rewards_learned()

  claim if succeeds and keep == 0.0 {
    @model.has_fit_of(
      Model(@settings.situation_size, @settings.option_size, @settings.regularization)
    )
  }

  claim never panics

  if not (0.0 <= keep <= 1.0) { fail :bad_keep }
  if keep == 1.0 { return }
  faded = (@fading else Fading(@model.observations)).faded(keep) else fail :overflow

  // Once no reward has any freshness, all that the fit could keep is rounding.
  fit_keep = if faded.fresh_rewards() == 0.0 { 0.0 } else { keep }
  if not @model.fade(fit_keep, @settings.regularization) { fail :overflow }
  @fading = faded
}

// Returns how much a logged decision counts, from 1 when it's made down to 0.
pub fn Bandit.freshness(self, id: Int) -> F64? {
  claim (result is none) == (@decision(id) is none)

  @freshness_at(try @position(id))
}

fn Bandit.freshness_at(self, at: Int) -> F64 {
  proved require 0 <= at < @log.size

  faded = @fading else return 1.0
  older = @log.size - @kept_at_choices.size
  faded.freshness(if at < older { unfaded } else { @kept_at_choices[at - older] })
}

// Finds a decision in the log.
pub fn Bandit.decision(self, id: Int) -> read Decision? {
  claim if result is some(entry) { entry.id == id }
  claim (result is not none) == @log.any(entry => entry.id == id)
  claim every entry in @log {
    if entry.id == id { result is some(found) and identical(found, entry) }
  }

  @log[try @position(id)]
}

// Makes `id` the next decision's id. After restoring a save, call it with a number above any id
// that could have been handed out, so that a lost decision's late reward isn't learned for a new
// one.
pub fn Bandit.skip_to(edit self, id: Int) fails SkipError {
  claim fails == (id < old @next_id)
  claim if succeeds { @next_id == id }
  claim if id <= old @next_id { identical(self, old self) }

  // The log, the fit and the choices to come stay as they were, and nothing becomes removed.
  claim identical(@log, old @log) and identical(@model, old @model) and identical(@rng, old @rng)
  claim every other: Int { identical(@decision(other), (old self).decision(other)) }
  claim @first_id() == (old self).first_id()
  claim never panics

  if id < @next_id { fail :backward }
  @skipped_ids += id - @next_id
  @next_id = id
}

// Makes the draws to come those of a new bandit with this seed. Give each bandit that's restored
// from a save its own, or they'll all make the same draws, and their logs will mislead a score.
pub fn Bandit.reseed(edit self, seed: i128) {
  claim identical(self, Bandit { ..old self, rng: Bandit(@settings, seed).rng })
  claim never panics

  @rng = random.new(seed)
}

// Removes and returns the decisions whose ids are below `id`, to store elsewhere or to drop. What
// was learned from them is kept, but those that are still waiting can no longer get a reward. It
// moves the rest of the log, so remove many at a time.
pub fn Bandit.remove_before(edit self, id: Int) -> List<Decision> {
  claim identical(result + @log, old @log)
  claim result.all(entry => entry.id < id) and @log.all(entry => entry.id >= id)
  claim identical(@model, old @model) and @next_id == old @next_id
  claim identical(@rng, old @rng)

  // It passes skipped ids too, but none that's still to come.
  claim @first_id() == max((old self).first_id(), min(id, @next_id))
  claim never panics

  if id <= @first_id() { return [] }
  proof ids_outpace_positions(@log)
  count = @log.partition_point(entry => entry.id < id)
  passed_ids = min(id, @next_id) - @first_id()
  @skipped_ids -= passed_ids - count
  kept = @log.split_off(count)
  var removed = replace(edit @log, kept)
  removed.shrink_to_fit()  // It has room for the whole log, and the caller may keep it.
  @kept_at_choices = copy @kept_at_choices.last_items(@log.size)
  @removed_rewards += removed.count(entry => entry.reward is not none)
  removed
}

// Returns how many rewards the bandit has learned from.
pub fn Bandit.rewards_learned(self) -> Int { @model.observations }

// Returns the total freshness of the decisions that it has learned from, removed ones included.
pub fn Bandit.fresh_rewards(self) -> F64 {
  if @fading is some(faded) { faded.fresh_rewards() } else { F64(@model.observations) }
}

// Whether this decision is waiting for its reward.
pub spec fn Bandit.is_open(self, id: Int) -> Bool {
  @decision(id) is some(entry) and entry.reward is none
}

// Whether this id was skipped, or its decision has been made and is no longer waiting.
pub spec fn Bandit.is_closed(self, id: Int) -> Bool { 0 <= id < @next_id and not @is_open(id) }

// Whether there's an option to choose, each has its own name, and the features are usable.
pub spec fn Bandit.is_valid_request(self, situation: [F64], options: [Option]) -> Bool {
  request.is_valid(
    situation, options, @settings.situation_size, @settings.option_size, @settings.regularization,
  )
}

// Returns what the bandit now believes about each option, in the same order.
pub fn Bandit.estimates(self, situation: [F64], options: [Option]) -> List<Estimate>
    fails RequestError {
  claim if succeeds { result.size == options.size > 0 }
  claim if succeeds { result.all(estimate => estimate.uncertainty >= 0.0) }
  claim @is_valid_request(situation, options) == (succeeds or fails :overflow)

  request.check(
    situation, options, @settings.situation_size, @settings.option_size, @settings.regularization,
  )
  outlook = @model.outlook(situation)
  estimates = options.map(option => outlook.estimate(option.features))
  if not estimates.all(estimate => ties.optimistic(estimate, @settings.optimism).is_finite()) {
    fail RequestError.overflow
  }

  estimates
}

// Returns the probabilities with which the bandit would now choose among these options.
pub fn Bandit.lottery(self, situation: [F64], options: [Option]) -> Lottery fails RequestError {
  claim @is_valid_request(situation, options)
    == (succeeds or fails :overflow or fails :too_many_tickets)
  claim if fails :too_many_tickets {
    @settings.exploration.denominator * options.size * options.size > Int.max_value()
  }

  claim if succeeds { result.tickets.size == options.size }
  claim if succeeds and @settings.exploration.numerator > 0 {
    every count in result.tickets { count > 0 }
  }

  // Each option gets an even share of the exploration, and those whose optimistic estimate is the
  // highest, or short of it by at most 1e-12 of their own figures, get even shares of the rest.
  claim if succeeds {
    estimates = @estimates(situation, options)
    hopes = estimates.map(estimate => estimate.expected + @settings.optimism * estimate.uncertainty)
    any highest in hopes {
      is_best = estimates.map(estimate => {
        bonus = @settings.optimism * estimate.uncertainty
        highest - (estimate.expected + bonus) <= 1e-12 * estimate.expected.abs() + 1e-12 * bonus
      })

      hopes.all(hope => hope <= highest) and result.is_shared_out(is_best, @settings.exploration)
    }
  }

  is_best = ties.find_best(@estimates(situation, options), @settings.optimism)
  Lottery.favoring(is_best, @settings.exploration) else fail RequestError.too_many_tickets
}

// The lowest id that `remove_before` hasn't passed. Each from here to `next_id` is logged or
// skipped.
fn Bandit.first_id(self) -> Int { @next_id - @log.size - @skipped_ids }

// Finds where a decision is in the log.
fn Bandit.position(self, id: Int) -> Int? {
  claim if result is some(at) { 0 <= at < @log.size and @log[at].id == id }
  claim every at, entry in @log {
    if entry.id == id { result == at }
  }

  proof ids_outpace_positions(@log)
  if not (@first_id() <= id < @next_id) { return none }

  // The ids since the last skip have no gaps, so their decisions need no search.
  guess = @log.size - (@next_id - id)
  if @log.get(guess)?.id == id { return guess }

  at = @log.partition_point(entry => entry.id < id)
  if @log.get(at)?.id == id { at } else { none }
}

// A reader tests this on each save, so it only compares neighbors.
spec fn have_rising_ids(log: [Decision]) -> Bool {
  every at in 1..log.size { log[at - 1].id < log[at].id }
}

// Two decisions' ids are at least as far apart as their positions.
proof fn ids_outpace_positions(log: [Decision]) {
  require have_rising_ids(log)
  claim every j in 0..log.size {
    every i in 0..=j { log[j].id - log[i].id >= j - i }
  }
}

// Estimates the reward for each decision that a policy would have earned on the log's situations.
// The policy names one of the options, and is shown neither the logged choice nor its reward.
pub fn score<E>(
  log: [Decision],
  policy: fn([F64], [Option]) -> Text fails E,
  unreported: Unreported = :refuse,
) -> Score fails ScoreError | E {
  // There's no score unless each of the policy's own picks had a chance.
  claim if succeeds {
    every entry in log {
      scoring.had_chance(entry, policy(entry.situation, entry.options))
    }
  }

  // And it's only accused of a pick that it made, and that had none.
  claim if fails :no_chance(id, name) {
    any entry in log {
      entry.id == id
        and policy(entry.situation, entry.options) == name
        and not scoring.had_chance(entry, name)
    }
  }

  claim if succeeds { scoring.is_finite(result) }
  tested claim if succeeds { 0.0 <= result.average_weight < F64.infinity() }
  claim if succeeds { scoring.counts_decisions(result, log, unreported) }
  claim if fails :no_reward(_) {
    unreported is :refuse and log.any(entry => entry.reward is none)
  }

  weights = scoring.weigh_picks(log, log.map(entry => policy(entry.situation, entry.options)))
  scoring.summarize(log, weights, unreported)
}

// The same, for a policy that gives each option a probability.
pub fn score_random<E>(
  log: [Decision],
  policy: fn([F64], [Option]) -> Lottery fails E,
  unreported: Unreported = :refuse,
) -> Score fails ScoreError | E {
  claim if succeeds {
    every entry in log {
      scoring.is_covered(entry, policy(entry.situation, entry.options))
    }
  }

  claim if fails :no_chance(_, _) or fails :wrong_lottery_size(_) {
    any entry in log {
      not scoring.is_covered(entry, policy(entry.situation, entry.options))
    }
  }

  claim if succeeds { scoring.is_finite(result) }
  tested claim if succeeds { 0.0 <= result.average_weight < F64.infinity() }
  claim if succeeds { scoring.counts_decisions(result, log, unreported) }
  claim if fails :no_reward(_) {
    unreported is :refuse and log.any(entry => entry.reward is none)
  }

  weights = scoring.weigh_lotteries(log, log.map(entry => policy(entry.situation, entry.options)))
  scoring.summarize(log, weights, unreported)
}

// Scores a policy on the bandit's own log, as `score` does, but counts each decision by its
// freshness.
pub fn Bandit.score_recent<E>(
  self,
  policy: fn([F64], [Option]) -> Text fails E,
  unreported: Unreported = :refuse,
) -> Score fails ScoreError | E {
  // Each of the policy's picks has to have had a chance, however stale the decision is.
  claim if succeeds {
    every entry in @log {
      scoring.had_chance(entry, policy(entry.situation, entry.options))
    }
  }

  claim if fails :no_chance(id, name) {
    any entry in @log {
      entry.id == id
        and policy(entry.situation, entry.options) == name
        and not scoring.had_chance(entry, name)
    }
  }

  claim if succeeds { scoring.is_finite(result) }
  tested claim if succeeds { 0.0 <= result.average_weight < F64.infinity() }
  claim if succeeds { scoring.counts_decisions(result, @log, unreported) }
  claim if fails :no_reward(_) {
    unreported is :refuse and @log.any(entry => entry.reward is none)
  }

  weights = scoring.weigh_picks(@log, @log.map(entry => policy(entry.situation, entry.options)))
  scoring.summarize_recent(@log, weights, @all_freshness(), unreported)
}

// The same, for a policy that gives each option a probability.
pub fn Bandit.score_recent_random<E>(
  self,
  policy: fn([F64], [Option]) -> Lottery fails E,
  unreported: Unreported = :refuse,
) -> Score fails ScoreError | E {
  claim if succeeds {
    every entry in @log {
      scoring.is_covered(entry, policy(entry.situation, entry.options))
    }
  }

  claim if fails :no_chance(_, _) or fails :wrong_lottery_size(_) {
    any entry in @log {
      not scoring.is_covered(entry, policy(entry.situation, entry.options))
    }
  }

  claim if succeeds { scoring.is_finite(result) }
  tested claim if succeeds { 0.0 <= result.average_weight < F64.infinity() }
  claim if succeeds { scoring.counts_decisions(result, @log, unreported) }
  claim if fails :no_reward(_) {
    unreported is :refuse and @log.any(entry => entry.reward is none)
  }

  weights = scoring.weigh_lotteries(@log, @log.map(entry => policy(entry.situation, entry.options)))
  scoring.summarize_recent(@log, weights, @all_freshness(), unreported)
}

fn Bandit.all_freshness(self) -> List<F64> { List.filled_by(@log.size, at => @freshness_at(at)) }
