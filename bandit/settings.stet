// How a bandit is set up.
part of bandit

pub type Regularization = F64 where it > 0.0 and it.is_finite()
pub type Optimism = F64 where it >= 0.0 and it.is_finite()

// Both ends are allowed.
pub data RewardRange { lowest: F64, highest: F64 }
  where lowest.is_finite() and highest.is_finite() and lowest <= highest

pub data Settings {
  // How many features describe a situation, and how many an option.
  situation_size: FeatureCount,
  option_size: FeatureCount,
  // How strongly the fit's weights are pulled toward 0.
  regularization: Regularization = 1.0,
  // An option's optimistic estimate is its expected reward plus this many times its uncertainty.
  optimism: Optimism = 1.0,
  // The probability that's shared evenly among all the eligible options.
  exploration: Probability = Probability(1, 20),
  // A reward outside this range is refused, since one wild reward can skew the fit for a long time.
  reward_range: RewardRange? = none,
}

spec fn Settings.allows(self, reward: F64) -> Bool {
  range = @reward_range else return true
  range.lowest <= reward <= range.highest
}

fn Settings.is_out_of_range(self, reward: F64) -> Bool {
  @reward_range is some(range) and (reward < range.lowest or reward > range.highest)
}
