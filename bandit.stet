// A linear contextual bandit, which learns which option suits which situation, and estimates from
// its own log how another policy would have done.

pub module

import ./lottery
import ./probability

must only panic explicitly

pub type Lottery = lottery.Lottery
pub type Probability = probability.Probability
