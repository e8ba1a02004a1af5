// One record of the log.
import bytes { Bytes }
import json { Json }
import ./lottery { Lottery }
import ./probability { Probability }
import ./request { Option }

pub type Decision {
  pub readonly id: Int,
  pub readonly situation: List<F64>,
  // The options that were eligible.
  pub readonly options: List<Option>,
  // The probability that each of them had, in the same order.
  pub readonly lottery: Lottery,
  // The position of the one that was chosen.
  pub readonly chosen: Int,
  // This is none until the reward is reported.
  pub readonly reward: F64? = none,
}
  claim @lottery.tickets.size == @options.size
  claim request.repeated_name(@options) is none
  // The chosen option was eligible, and had a chance.
  claim 0 <= @chosen < @options.size and @lottery.tickets[@chosen] > 0
  // Nothing that the model would learn from, or a score add up, is NaN or infinite.
  claim request.are_finite(@situation, @options)
  claim if @reward is some(reward) { reward.is_finite() }

// A reader checks the claims above, and the lottery's, so it refuses a record that breaks them.
pub Decision is Json { is_saved = true }
pub Decision is Bytes

internal fn Decision.new(
  id: Int,
  situation: [F64],
  options: [Option],
  take lottery: Lottery,
  chosen: Int,
) -> Decision {
  proved require lottery.tickets.size == options.size
  proved require request.repeated_name(options) is none
  proved require 0 <= chosen < options.size and lottery.tickets[chosen] > 0
  proved require request.are_finite(situation, options)

  Decision { id, situation: copy situation, options: copy options, lottery, chosen }
}

internal fn Decision.set_reward(edit self, reward: F64) {
  proved require @reward is none and reward.is_finite()

  @reward = reward
}

// Whether this is the same record as `earlier`, apart from a reward that has arrived since.
internal spec fn Decision.is_later_version_of(self, earlier: Decision) -> Bool {
  identical(self, Decision { ..earlier, reward: @reward })
    and (earlier.reward is none or identical(@reward, earlier.reward))
}

// Returns the option that was chosen.
pub fn Decision.option(self) -> read Option { @options[@chosen] }

// Returns the probability with which it was chosen.
pub fn Decision.probability(self) -> Probability {
  claim result.numerator * @lottery.total == @lottery.tickets[@chosen] * result.denominator

  @lottery.probability(@chosen)
}
