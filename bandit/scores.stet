// The four calls that score another policy.
part of bandit

// Estimates the reward for each decision that a policy would have earned on the log's situations.
// The policy names one of the options, and is shown neither the logged choice nor its reward.
pub fn score<E>(
  log: [Decision],
  policy: fn([F64], [Option]) -> Text fails E,
  unreported: Unreported = :refuse,
) -> Score fails ScoreError | E {
  // There's no score unless each of the policy's own picks had a chance.
  claim if succeeds {
    every entry in log {
      scoring.had_chance(entry, policy(entry.situation, entry.options))
    }
  }

  // And it's only accused of a pick that it made, and that had none.
  claim if fails :no_chance(id, name) {
    any entry in log {
      entry.id == id
        and policy(entry.situation, entry.options) == name
        and not scoring.had_chance(entry, name)
    }
  }

  claim if fails :no_reward(_) { scoring.lacks_reward(log, unreported) }
  claim if succeeds { scoring.is_sound(result, log, unreported) }
  tested claim if succeeds { scoring.has_sound_weight(result) }

  weights = scoring.weigh_picks(log, log.map(entry => policy(entry.situation, entry.options)))
  scoring.summarize(log, weights, unreported)
}

// The same, for a policy that gives each option a probability.
pub fn score_random<E>(
  log: [Decision],
  policy: fn([F64], [Option]) -> Lottery fails E,
  unreported: Unreported = :refuse,
) -> Score fails ScoreError | E {
  claim if succeeds {
    every entry in log {
      scoring.is_covered(entry, policy(entry.situation, entry.options))
    }
  }

  claim if fails :no_chance(_, _) or fails :wrong_lottery_size(_) {
    any entry in log {
      not scoring.is_covered(entry, policy(entry.situation, entry.options))
    }
  }

  claim if fails :no_reward(_) { scoring.lacks_reward(log, unreported) }
  claim if succeeds { scoring.is_sound(result, log, unreported) }
  tested claim if succeeds { scoring.has_sound_weight(result) }

  weights = scoring.weigh_lotteries(log, log.map(entry => policy(entry.situation, entry.options)))
  scoring.summarize(log, weights, unreported)
}

// Scores a policy on the bandit's own log, as `score` does, but counts each decision by its
// freshness.
pub fn Bandit.score_recent<E>(
  self,
  policy: fn([F64], [Option]) -> Text fails E,
  unreported: Unreported = :refuse,
) -> Score fails ScoreError | E {
  // Each of the policy's picks has to have had a chance, however stale the decision is.
  claim if succeeds {
    every entry in @log {
      scoring.had_chance(entry, policy(entry.situation, entry.options))
    }
  }

  claim if fails :no_chance(id, name) {
    any entry in @log {
      entry.id == id
        and policy(entry.situation, entry.options) == name
        and not scoring.had_chance(entry, name)
    }
  }

  claim if fails :no_reward(_) { scoring.lacks_reward(@log, unreported) }
  claim if succeeds { scoring.is_sound(result, @log, unreported) }
  tested claim if succeeds { scoring.has_sound_weight(result) }

  weights = scoring.weigh_picks(@log, @log.map(entry => policy(entry.situation, entry.options)))
  scoring.summarize_recent(@log, weights, @all_freshness(), unreported)
}

// The same, for a policy that gives each option a probability.
pub fn Bandit.score_recent_random<E>(
  self,
  policy: fn([F64], [Option]) -> Lottery fails E,
  unreported: Unreported = :refuse,
) -> Score fails ScoreError | E {
  claim if succeeds {
    every entry in @log {
      scoring.is_covered(entry, policy(entry.situation, entry.options))
    }
  }

  claim if fails :no_chance(_, _) or fails :wrong_lottery_size(_) {
    any entry in @log {
      not scoring.is_covered(entry, policy(entry.situation, entry.options))
    }
  }

  claim if fails :no_reward(_) { scoring.lacks_reward(@log, unreported) }
  claim if succeeds { scoring.is_sound(result, @log, unreported) }
  tested claim if succeeds { scoring.has_sound_weight(result) }

  weights = scoring.weigh_lotteries(@log, @log.map(entry => policy(entry.situation, entry.options)))
  scoring.summarize_recent(@log, weights, @all_freshness(), unreported)
}
