// Rules about several calls. This file is only here for its proofs, and can't be imported.
import ./bandit { Bandit, Option }

pub type Call =
  | choose(List<F64>, List<Option>)
  | report(Int, F64)
  | report_misses(Int)
  | remove_before(Int)
  | skip_to(Int)
  | fade(F64)
  | reseed(i128)

// However many calls are made, and in whatever order, at most one reward is accepted for an id,
// counting a miss as one.
pub fn count_accepted(edit learner: Bandit, id: Int, calls: [Call]) -> Int {
  claim result <= 1

  var accepted = 0
  for call in calls {
    invariant accepted == 0 or (accepted == 1 and learner.is_closed(id))

    match call {
      :choose(situation, options) => _ = learner.choose(situation, options) catch _ { continue }
      :remove_before(other) => _ = learner.remove_before(other)
      :skip_to(other) => learner.skip_to(other) catch _ { continue }
      :fade(keep) => learner.fade(keep) catch _ { continue }
      :reseed(seed) => learner.reseed(seed)
      :report(other, reward) => {
        learner.report(other, reward) catch _ { continue }
        if other == id { accepted += 1 }
      }
      :report_misses(before) => {
        was_waiting = learner.decision(id) is some(entry) and entry.reward is none
        _ = learner.report_misses(before) catch _ { continue }
        if was_waiting and id < before { accepted += 1 }
      }
    }
  }

  accepted
}
