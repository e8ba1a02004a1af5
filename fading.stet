// Keeps track of freshness without visiting the log. A decision's freshness is the product of all
// the fades so far, divided by what that product was when the decision was made.
import bytes { Bytes }
import json { Json }

// A product of keeps, as fraction × 2^exponent. An F64 would soon underflow, and a logarithm would
// lose digits as it grew.
pub type Kept { fraction: F64, exponent: Int }
  // The prover can't see into `frexp`. A reader checks tested claims like any others.
  tested claim 0.5 <= @fraction < 1.0

pub Kept is Json, Bytes

// The product before any fade, which is 1.
pub const unfaded = Kept { fraction: 0.5, exponent: 1 }

// Returns none if the exponent would overflow.
fn Kept.times(self, keep: F64) -> Kept? {
  proved require 0.0 <= keep <= 1.0

  // Later decisions have to divide by the product, so 0 is stood in for by a number that's too
  // small for an F64.
  (keep_fraction, keep_exponent) = if keep == 0.0 { (0.5, -1100) } else { keep.frexp() }
  (fraction, carry) = (@fraction * keep_fraction).frexp()
  Kept { fraction, exponent: try @exponent.checked_add(keep_exponent + carry) }
}

// The product of the keeps that came after `earlier`.
fn Kept.since(self, earlier: Kept) -> F64 {
  (@fraction / earlier.fraction).ldexp(@exponent.saturating_sub(earlier.exponent))
}

spec fn Kept.is_at_most(self, other: Kept) -> Bool {
  @exponent < other.exponent or (@exponent == other.exponent and @fraction <= other.fraction)
}

pub type Fading {
  // The product of all the fades so far.
  pub readonly kept: Kept,
  // The rewards' total freshness when one was last added, and the product then. Multiplying the
  // total at each fade would leave it stuck just above 0, where it rounds back to itself.
  rewards: F64,
  kept_at_reward: Kept,
}
  tested claim @can_follow(@kept_at_reward) and @can_follow(unfaded)

pub Fading is Json, Bytes

// Starts just before the first fade, when each reward counts as one.
pub fn Fading.new(rewards: Int) -> Fading {
  Fading { kept: unfaded, rewards: F64(rewards), kept_at_reward: unfaded }
}

// Returns none if the product's exponent would overflow.
pub fn Fading.faded(self, keep: F64) -> Fading? {
  require 0.0 <= keep <= 1.0

  Fading { ..self, kept: try @kept.times(keep) }
}

// The freshness of a decision that was made when the product was `earlier`.
pub fn Fading.freshness(self, earlier: Kept) -> F64 { @kept.since(earlier) }

pub fn Fading.fresh_rewards(self) -> F64 { @rewards * @kept.since(@kept_at_reward) }

pub fn Fading.add_reward(edit self, freshness: F64) {
  claim identical(@kept, old @kept)

  if freshness == 0.0 { return }
  @rewards = @fresh_rewards() + freshness
  @kept_at_reward = @kept
}

// Whether a decision that was made at `earlier` has a freshness of at most 1.
pub spec fn Fading.can_follow(self, earlier: Kept) -> Bool { @kept.is_at_most(earlier) }

// Whether this many rewards could add up to its total.
pub spec fn Fading.can_have(self, rewards: Int) -> Bool { 0.0 <= @rewards <= F64(rewards) }
