// Learning from a decision's reward.
part of bandit

pub type ReportError =
  | unknown_decision
  | already_reported
  | removed
  | not_finite
  | overflow
  | out_of_range

pub ReportError is Shown {
  fn text(self) -> Text {
    match self {
      :unknown_decision => "no decision has that id"
      :already_reported => "that decision's reward has already been reported"
      :removed => "that decision has been removed from the log"
      :not_finite => "the reward is NaN or infinite"
      :overflow => "the reward would make the fit too large for an F64"
      :out_of_range => "the reward is outside the bandit's reward_range"
    }
  }
}

// Learns from a decision's reward, where more is better. Rewards can arrive late and in any order.
pub fn Bandit.report(edit self, id: Int, reward: F64) fails ReportError {
  // A reward is accepted only once, and an open decision's is refused only for the number itself.
  claim if not (old self).is_open(id) {
    fails :unknown_decision or fails :already_reported or fails :removed
  }

  claim if (old self).is_open(id) {
    succeeds or fails :not_finite or fails :out_of_range or fails :overflow
  }

  // The reason is the true one, since a caller who retries takes `:already_reported` for success.
  spec is_removed = 0 <= id < (old self).first_id()

  claim (fails :removed) == is_removed
  claim (fails :unknown_decision) == ((old self).decision(id) is none and not is_removed)
  claim (fails :already_reported)
    == ((old self).decision(id) is some(asked) and asked.reward is not none)
  claim (fails :not_finite) == ((old self).is_open(id) and not reward.is_finite())
  claim (fails :out_of_range)
    == ((old self).is_open(id) and reward.is_finite() and not @settings.allows(reward))

  claim if succeeds {
    reward.is_finite() and identical(@decision(id)?.reward, some(reward))
  }

  claim if succeeds {
    @is_closed(id) and @rewards_learned() == (old self).rewards_learned() + 1
  }

  claim if fails { identical(self, old self) }
  claim @next_id == old @next_id and identical(@rng, old @rng)
  claim @first_id() == (old self).first_id()
  claim every other: Int {
    other == id or identical(@decision(other), (old self).decision(other))
  }

  // The model is taught this reward for the option that was chosen, in the situation that it met.
  // It counts by the decision's freshness, however late it is.
  claim before Model.learn(_, situation, features, taught, freshness, regularization) {
    (old self).decision(id) is some(asked)
      and identical(situation, asked.situation)
      and identical(features, asked.options[asked.chosen].features)
      and identical(taught, reward)
      and identical((old self).freshness(id), some(freshness))
      and regularization == old @settings.regularization
  }

  // A reward outside the range is never learned.
  claim before Model.learn(_, _, _, taught, _, _) { (old @settings).allows(taught) }

  claim never panics

  if 0 <= id < @first_id() { fail :removed }
  at = @position(id) else fail :unknown_decision
  freshness = @freshness_at(at)
  edit entry = @log[at]
  if entry.reward is not none { fail :already_reported }
  if not reward.is_finite() { fail :not_finite }
  if @settings.is_out_of_range(reward) { fail :out_of_range }
  learn_reward(edit @model, edit @fading, entry, reward, freshness, @settings.regularization)
  entry.set_reward(reward)
}

// Teaches the model a reward for the option that was chosen, and adds it to the fresh rewards. It
// doesn't log it, so that `report_misses` can try its rewards on copies first.
fn learn_reward(
  edit model: Model,
  edit fading: Fading?,
  entry: Decision,
  reward: F64,
  freshness: F64,
  regularization: F64,
) fails ReportError {
  proved require entry.situation.size == model.situation_size
  proved require entry.option().features.size == model.option_size

  features = entry.option().features
  if not model.learn(entry.situation, features, reward, freshness, regularization) {
    fail :overflow
  }

  if edit fading is some(faded) { faded.add_reward(freshness) }
}

// Returns how many rewards the bandit has learned from.
pub fn Bandit.rewards_learned(self) -> Int { @model.observations }

// Whether this decision is waiting for its reward.
pub spec fn Bandit.is_open(self, id: Int) -> Bool {
  @decision(id) is some(entry) and entry.reward is none
}

// Whether this id was skipped, or its decision has been made and is no longer waiting.
pub spec fn Bandit.is_closed(self, id: Int) -> Bool { 0 <= id < @next_id and not @is_open(id) }
