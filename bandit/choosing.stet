// Estimating the options, and choosing among them.
part of bandit

pub data Choice {
  // Pass this to `report`, with the reward. Each bandit counts from 0.
  id: Int,
  // The chosen option's name, and its position among those that were offered.
  name: Text,
  position: Int,
  // The probability with which it was chosen.
  probability: Probability,
}

// Chooses one of the options, which are those that are eligible now, and logs the decision.
pub fn Bandit.choose(edit self, situation: [F64], options: [Option]) -> Choice fails RequestError {
  // A bad request is always refused, and a good one is never called bad.
  claim (old self).is_valid_request(situation, options)
    == (succeeds or fails :overflow or fails :too_many_tickets)
  claim if fails :too_many_tickets {
    @settings.exploration.denominator * options.size * options.size > Int.max_value()
  }

  // Only an eligible option is chosen.
  claim if succeeds {
    0 <= result.position < options.size and result.name == options[result.position].name
  }

  // The log gains a true record of the decision, under an id of its own.
  claim if succeeds {
    result.id == old @next_id
      and @next_id == old @next_id + 1
      and @log.size == old @log.size + 1
      and identical(@log[..old @log.size], old @log)
      and @log.last() is some(entry)
      and entry.id == result.id
      and identical(entry.situation, situation)
      and identical(entry.options, options)
      and entry.chosen == result.position
      and entry.probability() == result.probability
      and entry.reward is none
  }

  // A bandit that explores logs a chance for every eligible option, so it covers any policy.
  claim if succeeds and @settings.exploration.numerator > 0 {
    @log.last() is some(entry) and every count in entry.lottery.tickets { count > 0 }
  }

  // The lottery that's logged is the one that `lottery` gives, and the one that was drawn.
  claim if succeeds {
    @log.last() is some(entry) and entry.lottery == (old self).lottery(situation, options)
  }

  claim before Decision.new(_, _, _, logged, chosen) { Lottery.draw(logged, _) returned chosen }

  // It's drawn only once, since drawing until the answer suits would change the probabilities.
  claim Lottery.draw.calls.size <= 1
  claim before Lottery.draw(_, source) { identical(source, old @rng) }
  claim every Lottery.draw(drawn, source) returned chosen {
    @log.last() is some(entry)
      and entry.lottery == drawn
      and entry.chosen == chosen
      and identical(source, @rng)
  }

  claim identical(@model, old @model) and @first_id() == (old self).first_id()
  claim if fails { identical(self, old self) }

  // Unlike the module's `must` line, this covers counters, which a save can set to anything.
  claim never panics

  odds = @lottery(situation, options)
  if @next_id == Int.max_value() { fail RequestError.overflow }
  position = odds.draw(edit @rng)
  entry = Decision(@next_id, situation, options, odds, position)
  choice = Choice {
    id: entry.id,
    name: entry.option().name,
    position,
    probability: entry.probability(),
  }

  @log.push(entry)
  if @fading is some(faded) { @kept_at_choices.push(faded.kept) }
  @next_id += 1
  choice
}

// Returns what the bandit now believes about each option, in the same order.
pub fn Bandit.estimates(self, situation: [F64], options: [Option]) -> List<Estimate>
    fails RequestError {
  claim if succeeds { result.size == options.size > 0 }
  claim if succeeds { result.all(estimate => estimate.uncertainty >= 0.0) }
  claim @is_valid_request(situation, options) == (succeeds or fails :overflow)

  request.check(
    situation, options, @settings.situation_size, @settings.option_size, @settings.regularization,
  )
  outlook = @model.outlook(situation)
  estimates = options.map(option => outlook.estimate(option.features))
  if not estimates.all(estimate => ties.optimistic(estimate, @settings.optimism).is_finite()) {
    fail RequestError.overflow
  }

  estimates
}

// Returns the probabilities with which the bandit would now choose among these options.
pub fn Bandit.lottery(self, situation: [F64], options: [Option]) -> Lottery fails RequestError {
  claim @is_valid_request(situation, options)
    == (succeeds or fails :overflow or fails :too_many_tickets)
  claim if fails :too_many_tickets {
    @settings.exploration.denominator * options.size * options.size > Int.max_value()
  }

  claim if succeeds { result.tickets.size == options.size }
  claim if succeeds and @settings.exploration.numerator > 0 {
    every count in result.tickets { count > 0 }
  }

  // Each option gets an even share of the exploration, and those whose optimistic estimate is the
  // highest, or short of it by at most 1e-12 of their own figures, get even shares of the rest.
  claim if succeeds {
    estimates = @estimates(situation, options)
    hopes = estimates.map(estimate => estimate.expected + @settings.optimism * estimate.uncertainty)
    any highest in hopes {
      is_best = estimates.map(estimate => {
        bonus = @settings.optimism * estimate.uncertainty
        highest - (estimate.expected + bonus) <= 1e-12 * estimate.expected.abs() + 1e-12 * bonus
      })

      hopes.all(hope => hope <= highest) and result.is_shared_out(is_best, @settings.exploration)
    }
  }

  is_best = ties.find_best(@estimates(situation, options), @settings.optimism)
  Lottery.favoring(is_best, @settings.exploration) else fail RequestError.too_many_tickets
}

// Whether there's an option to choose, each has its own name, and the features are usable.
pub spec fn Bandit.is_valid_request(self, situation: [F64], options: [Option]) -> Bool {
  request.is_valid(
    situation, options, @settings.situation_size, @settings.option_size, @settings.regularization,
  )
}

// Makes the draws to come those of a new bandit with this seed. Give each bandit that's restored
// from a save its own, or they'll all make the same draws, and their logs will mislead a score.
pub fn Bandit.reseed(edit self, seed: i128) {
  claim identical(self, Bandit { ..old self, rng: Bandit(@settings, seed).rng })
  claim never panics

  @rng = random.new(seed)
}
