// A linear contextual bandit, which learns which option suits which situation, and estimates from
// its own log how another policy would have done.

pub module

import bytes { Bytes }
import json { Json }
import random
import ./decision
import ./fading { Fading, Kept, unfaded }
import ./lottery
import ./model { Model }
import ./probability
import ./request
import ./scoring
import ./ties

part bandit/settings, bandit/choosing, bandit/reporting, bandit/misses, bandit/freshness
part bandit/ids, bandit/scores

must only panic explicitly

pub type Decision = decision.Decision
pub type Estimate = model.Estimate
pub type FeatureCount = model.FeatureCount
pub type Lottery = lottery.Lottery
pub type Option = request.Option
pub type Probability = probability.Probability
pub type RequestError = request.RequestError
pub type Score = scoring.Score
pub type ScoreError = scoring.ScoreError
pub type Unreported = scoring.Unreported

pub type Bandit {
  pub readonly settings: Settings,
  // The decisions that haven't been removed, oldest first.
  pub readonly log: List<Decision>,
  // The id that the next decision will get.
  pub readonly next_id: Int,
  // How many skipped ids `remove_before` has yet to pass.
  skipped_ids: Int = 0,
  // How many of the removed decisions had a reward.
  removed_rewards: Int,
  model: Model,
  rng: random.Rng,
  // This is none until the first fade.
  fading: Fading? = none,
  // The product of the fades when each decision was made. It lines up with the end of the log, and
  // leaves out the decisions from before the first fade.
  kept_at_choices: List<Kept> = [],
}
  claim @skipped_ids >= 0 and 0 <= @removed_rewards <= @next_id - @log.size - @skipped_ids
  claim every entry in @log { @next_id - @log.size - @skipped_ids <= entry.id < @next_id }
  claim have_rising_ids(@log)
  claim @model.situation_size == @settings.situation_size
  claim @model.option_size == @settings.option_size
  claim every entry in @log {
    entry.situation.size == @settings.situation_size
      and every option in entry.options { option.features.size == @settings.option_size }
  }

  // A reward outside the range is never logged.
  claim every entry in @log {
    if entry.reward is some(reward) { @settings.allows(reward) }
  }

  // The model has learned once for each decision that has a reward, and from nothing else.
  claim @model.observations == @removed_rewards + @log.count(entry => entry.reward is not none)

  // Fades take no memory, apart from a little for each logged decision.
  claim @kept_at_choices.size <= if @fading is none { 0 } else { @log.size }

  // Nothing is fresher than 1.
  tested claim if @fading is some(faded) {
    faded.can_have(@model.observations)
      and every earlier in @kept_at_choices { faded.can_follow(earlier) }
  }

  // Ids only rise, and one that was skipped or removed never becomes a decision.
  claim every pub method { @next_id >= old @next_id }
  claim every pub method {
    every id: Int {
      if id < old @next_id and (old self).decision(id) is none { @decision(id) is none }
    }
  }

  // A decision that has stopped waiting for its reward never waits again.
  claim every pub method {
    every id: Int {
      if (old self).is_closed(id) { @is_closed(id) }
    }
  }

  // A record that's in the log never changes, except to gain its reward.
  claim every pub method {
    every id: Int {
      if (old self).decision(id) is some(before) and @decision(id) is some(after) {
        after.is_later_version_of(before)
      }
    }
  }

  // Only a fade changes a decision's freshness.
  claim every pub method except [fade] {
    every id: Int {
      if (old self).freshness(id) is some(before) and @freshness(id) is some(after) {
        identical(after, before)
      }
    }
  }

  claim every pub method { identical(@settings, old @settings) }

// A bandit that's saved and read back goes on exactly as it would have. Its JSON only has
// `skipped_ids` if there are some, `fading` once it has been faded, `kept_at_choices` if a logged
// decision came after a fade, and the model's `lows` while it has wide rows.
pub Bandit is Json {
  is_saved = true
  omits_defaults = true
}

pub Bandit is Bytes

// The same seed and the same calls give the same choices.
pub fn Bandit.new(settings: Settings, seed: i128) -> Bandit {
  claim identical(result.settings, settings) and result.next_id == 0
  claim identical(result.rng, random.new(seed))
  claim before Model.new(_, _, regularization) { regularization == settings.regularization }

  Bandit {
    settings,
    log: [],
    next_id: 0,
    removed_rewards: 0,
    rng: random.new(seed),
    model: Model(settings.situation_size, settings.option_size, settings.regularization),
  }
}

// Returns the features of option number `at` of `size`, for options that have nothing but a name to
// tell them apart. They also suit a situation that's one of a few kinds.
pub fn one_hot(at: Int, size: Size) -> List<F64> {
  require 0 <= at < size
  claim result.size == size
  claim every other, feature in result {
    feature == if other == at { 1.0 } else { 0.0 }
  }

  List.filled_by(size, other => if other == at { 1.0 } else { 0.0 })
}
