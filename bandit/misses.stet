// Reporting a reward of 0 for the decisions that are still waiting.
part of bandit

// Reports a reward of 0, oldest first, for each decision that's still waiting and whose id is below
// `before`, and returns how many there were. If `report` would refuse one, it reports none of them.
pub fn Bandit.report_misses(edit self, before: Int) -> Int fails ReportError {
  spec count = (old @log).count(entry => is_miss(entry, before))

  // It's refused only if there's a miss, and then only for the number itself.
  claim (fails :out_of_range) == (count > 0 and not @settings.allows(0.0))
  claim succeeds or fails :out_of_range or fails :overflow
  claim if count == 0 { succeeds }
  claim if fails or count == 0 { identical(self, old self) }

  // Each miss stays in the log with a reward of 0, and is counted.
  claim if succeeds {
    result == count and @rewards_learned() == (old self).rewards_learned() + count
  }

  claim if succeeds {
    every id: Int {
      if id < before and (old self).is_open(id) { identical(@decision(id)?.reward, some(0.0)) }
    }
  }

  // A reported reward is never replaced, and a decision that still has time is left as it was.
  claim every id: Int {
    if id >= before or not (old self).is_open(id) {
      identical(@decision(id), (old self).decision(id))
    }
  }

  // The ids, the settings and the draws to come stay as they were.
  claim identical(self, Bandit { ..old self, log: @log, model: @model, fading: @fading })
  claim @first_id() == (old self).first_id()

  // The model is taught each miss once, oldest first, and by its decision's freshness.
  claim if succeeds { Model.learn.calls.size == count }
  claim before Model.learn(_, situation, features, taught, freshness, regularization) {
    (old @log).filter(entry => is_miss(entry, before)).get(Model.learn.calls.size) is some(missed)
      and identical(situation, missed.situation)
      and identical(features, missed.options[missed.chosen].features)
      and identical(taught, 0.0)
      and identical((old self).freshness(missed.id), some(freshness))
      and regularization == old @settings.regularization
  }

  // A reward outside the range is never learned.
  claim before Model.learn(_, _, _, taught, _, _) { (old @settings).allows(taught) }

  claim never panics

  misses = find_misses(@log, before)

  // So the model's count of rewards can't overflow.
  prove misses.size + @log.count(entry => entry.reward is not none) <= @log.size by {
    counts_overlap(@log, entry => is_miss(entry, before), entry => entry.reward is not none)
  }

  if misses.is_empty() { return 0 }
  if @settings.is_out_of_range(0.0) { fail :out_of_range }

  // Even a 0 can overflow the fit, so nothing changes until a copy has learned them all.
  var model = @model, fading = @fading
  for done, at in misses {
    invariant model.observations == @model.observations + done and Model.learn.calls.size == done
    invariant identical(fading?.kept, @fading?.kept)

    learn_reward(
      edit model,
      edit fading,
      @log[at],
      0.0,
      @freshness_at(at),
      @settings.regularization,
    )
  }

  @model = model
  @fading = fading
  log_misses(edit @log, misses)
  misses.size
}

spec fn is_miss(entry: Decision, before: Int) -> Bool { entry.id < before and entry.reward is none }

// Returns the positions of the decisions that have no reward and whose ids are below `before`.
fn find_misses(log: [Decision], before: Int) -> List<Int> {
  proved require have_rising_ids(log)
  claim every at in result { 0 <= at < log.size }
  claim every at, entry in log { result.has(at) == is_miss(entry, before) }
  claim every j in 0..result.size {
    every i in 0..j { result[i] < result[j] }
  }

  claim result.size == log.count(entry => is_miss(entry, before))
  claim every i, at in result {
    identical(log.filter(entry => is_miss(entry, before))[i], log[at])
  }

  proof ids_outpace_positions(log)
  var positions = List<Int>()
  for at, entry in log {
    if entry.id >= before { break }
    if entry.reward is none { positions.push(at) }
  }

  positions
}

// Gives a reward of 0 to the decisions at these positions.
fn log_misses(edit log: [Decision], misses: [Int]) {
  proved require every at in misses { 0 <= at < log.size and log[at].reward is none }
  proved require every j in 0..misses.size {
    every i in 0..j { misses[i] < misses[j] }
  }

  claim every at, entry in log {
    entry.is_later_version_of((old log)[at])
      and identical(entry.reward, if misses.has(at) { some(0.0) } else { (old log)[at].reward })
  }

  claim log.count(entry => entry.reward is not none)
    == (old log).count(entry => entry.reward is not none) + misses.size

  for done, at in misses {
    invariant every other, entry in log {
      entry.is_later_version_of((old log)[other])
        and identical(
          entry.reward,
          if misses[..done].has(other) { some(0.0) } else { (old log)[other].reward },
        )
    }

    log[at].set_reward(0.0)
  }
}
