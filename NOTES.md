# Notes

## Open questions about the spec
1. Rule 15 can't be kept for a save from before the limit was lowered, if rounding has already spoiled its fit, or a waiting decision's features are over the limit. Such a save reads and goes on, as the ticket asks, with no warning. Should it give one?
2. Is rule 15 meant to cover an option whose features are thousands of times those of any that was tried? I took it to. That's why long runs with ordinary features keep extra digits too, and take up to 1.3 times as long.

## Rules that must always hold
1. Only an option that I said was eligible is ever chosen.
2. The probabilities in the log are exact fractions that sum to one, and are the ones that the choice was really drawn with.
3. No decision is learned from twice, however often or late I report it.
4. I never get a score, recent or not, for a policy that picks an option to which the log gave no chance.
5. A call that's refused changes nothing, and a NaN or an infinity never gets into what has been learned or logged, even from a save.
6. The estimates are those of a regularized linear fit to the rewards that I reported, misses included, in which each counts by its decision's freshness, whenever I reported it. An option ties for best if its optimistic estimate falls short of the highest by at most 10⁻¹² × (|expected| + optimism × uncertainty), by its own figures. Options that tie for best get equal probabilities, and no other gets more than its share of the exploration.
7. A reward outside my range is never learned or logged.
8. A bandit's ids only rise, and a reward is only ever learned for the decision that has its id. Across a restore, that needs me to skip past every id that I handed out.
9. A decision's freshness starts at 1, and each later fade multiplies it by `keep`. Nothing else changes it, and one that's too small for an F64 is 0.
10. However much I fade, no option is more uncertain than it is to a new bandit, to within rounding.
11. A fade leaves the logged records, the ids, the settings and the random draws to come alone. It takes no longer for a longer log, and memory doesn't grow with the number of fades.
12. A `report_misses(before)` that succeeds is the same as reporting 0, oldest first, for each logged decision that's waiting and whose id is below `before`. It takes about as long, plus at most a look through the log. If one of its zeros would be refused, it fails with `:out_of_range` or `:overflow`, and reports none.
13. A reward that I reported is never replaced by a miss.
14. `report_misses` leaves a decision whose id is `before` or above as it was.
15. A request that's accepted gets expected rewards within 0.001 of the exact fit's, for rewards from 0 to 1, situations like those it has learned from, and runs of a million decisions. Features, and pairs' products, of up to 10⁴ × √regularization are never refused as too large.
16. A reseed changes only the draws to come, which are then those of a new bandit with that seed.
17. A score's `average_weight` is never negative, NaN or infinite.

## Other rules
- The model keeps a weight for each pair of a situation's feature and an option's, as well as for each one alone.
- Scoring is refused if a decision has no reward, unless I say to skip such decisions or what to count them as.
- Scoring is refused for a policy that never agrees with a logged choice.
- A decision that's passed for scoring twice counts twice.
- A save has no checksum.
- Two options in one request can't have the same name, since a policy couldn't say which it meant.
- The model's constant doesn't count toward the limit on features. With a regularization below about 1e-308, requests fail with `:overflow` instead, since the uncertainty's square doesn't fit in an F64.
- A saved bandit is refused if an item of its model's root is over 1e200, which no real one reaches, since learning could then overflow it.
- A bandit whose next id is the largest Int, which only a skip or a damaged save can bring about, refuses to choose with `:overflow`.
- `remove_before` never passes an id that's still to come, so one that's skipped afterward is `:unknown_decision`. A negative id always is.
- A request is refused if the exploration's denominator, times the number of options, times the number that tie for best, doesn't fit in an Int.
- A policy's picks are checked against every decision that's passed for scoring, even one that's then skipped for having no reward.
- Only a seed's low 64 bits count.
- A recent score is refused whenever the plain score of the same log is, so a decision of freshness 0 can still cause `:not_finite`.
- A recent score goes by the F64s that `freshness` gives, which have fewer digits below about 1e-308. An `average_weight` that's too small for an F64 is 0.
- Once `fresh_rewards()` has faded to 0, the estimates are exactly a new bandit's.
- A `keep` of -0.0 counts as 0.
- A fade also fails with `:overflow` if the bandit's count of halvings wouldn't fit in an Int, which takes a damaged save or over 10¹⁵ fades.
- A fade turns a weight of the fit that's below about 1e-308 into 0, since such numbers would slow every call.
