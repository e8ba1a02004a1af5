// Finding, skipping and removing decisions by their ids.
part of bandit

pub type SkipError = | backward

pub SkipError is Shown {
  fn text(self) -> Text { "that id is below the next one, and ids can only rise" }
}

// Finds a decision in the log.
pub fn Bandit.decision(self, id: Int) -> read Decision? {
  claim if result is some(entry) { entry.id == id }
  claim (result is not none) == @log.any(entry => entry.id == id)
  claim every entry in @log {
    if entry.id == id { result is some(found) and identical(found, entry) }
  }

  @log[try @position(id)]
}

// Makes `id` the next decision's id. After restoring a save, call it with a number above any id
// that could have been handed out, so that a lost decision's late reward isn't learned for a new
// one.
pub fn Bandit.skip_to(edit self, id: Int) fails SkipError {
  claim fails == (id < old @next_id)
  claim if succeeds { @next_id == id }
  claim if id <= old @next_id { identical(self, old self) }

  // The log, the fit and the choices to come stay as they were, and nothing becomes removed.
  claim identical(@log, old @log) and identical(@model, old @model) and identical(@rng, old @rng)
  claim every other: Int { identical(@decision(other), (old self).decision(other)) }
  claim @first_id() == (old self).first_id()
  claim never panics

  if id < @next_id { fail :backward }
  @skipped_ids += id - @next_id
  @next_id = id
}

// Removes and returns the decisions whose ids are below `id`, to store elsewhere or to drop. What
// was learned from them is kept, but those that are still waiting can no longer get a reward. It
// moves the rest of the log, so remove many at a time.
pub fn Bandit.remove_before(edit self, id: Int) -> List<Decision> {
  claim identical(result + @log, old @log)
  claim result.all(entry => entry.id < id) and @log.all(entry => entry.id >= id)
  claim identical(@model, old @model) and @next_id == old @next_id
  claim identical(@rng, old @rng)

  // It passes skipped ids too, but none that's still to come.
  claim @first_id() == max((old self).first_id(), min(id, @next_id))
  claim never panics

  if id <= @first_id() { return [] }
  proof ids_outpace_positions(@log)
  count = @log.partition_point(entry => entry.id < id)
  passed_ids = min(id, @next_id) - @first_id()
  @skipped_ids -= passed_ids - count
  kept = @log.split_off(count)
  var removed = replace(edit @log, kept)
  removed.shrink_to_fit()  // It has room for the whole log, and the caller may keep it.
  @kept_at_choices = copy @kept_at_choices.last_items(@log.size)
  @removed_rewards += removed.count(entry => entry.reward is not none)
  removed
}

// The lowest id that `remove_before` hasn't passed. Each from here to `next_id` is logged or
// skipped.
fn Bandit.first_id(self) -> Int { @next_id - @log.size - @skipped_ids }

// Finds where a decision is in the log.
fn Bandit.position(self, id: Int) -> Int? {
  claim if result is some(at) { 0 <= at < @log.size and @log[at].id == id }
  claim every at, entry in @log {
    if entry.id == id { result == at }
  }

  proof ids_outpace_positions(@log)
  if not (@first_id() <= id < @next_id) { return none }

  // The ids since the last skip have no gaps, so their decisions need no search.
  guess = @log.size - (@next_id - id)
  if @log.get(guess)?.id == id { return guess }

  at = @log.partition_point(entry => entry.id < id)
  if @log.get(at)?.id == id { at } else { none }
}

// A reader tests this on each save, so it only compares neighbors.
spec fn have_rising_ids(log: [Decision]) -> Bool {
  every at in 1..log.size { log[at - 1].id < log[at].id }
}

// Two decisions' ids are at least as far apart as their positions.
proof fn ids_outpace_positions(log: [Decision]) {
  require have_rising_ids(log)
  claim every j in 0..log.size {
    every i in 0..=j { log[j].id - log[i].id >= j - i }
  }
}
