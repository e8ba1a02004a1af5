# Notes

## Rules that must always hold
1. Only an option that I said was eligible is ever chosen.
2. The probabilities in the log are exact fractions that sum to one, and are the ones that the choice was really drawn with.
3. No decision is learned from twice, however often or late I report it.
4. I never get a score, recent or not, for a policy that picks an option to which the log gave no chance.
5. A call that's refused changes nothing. A NaN or an infinity never gets into what has been learned or logged, even from a save, and a score's `average_weight` is never negative, NaN or infinite.
6. The estimates are those of a regularized linear fit to the rewards that I reported, misses included, in which each counts by its decision's freshness, whenever I reported it. Every accepted option, even an untried one of any accepted size, gets an expected reward within 0.001 of the exact fit's, for rewards from 0 to 1, situations like those it has learned from, and runs of a million decisions. The exception is a save from before the limit on features was lowered, if its fit is already spoiled or a waiting decision is over the limit. It reads and goes on with no warning.
7. Features, and pairs' products, of up to 10⁴ × √regularization are never refused as too large.
8. An option ties for best if its optimistic estimate falls short of the highest by at most 10⁻¹² × (|expected| + optimism × uncertainty), by its own figures. Options that tie for best get equal probabilities, and no other gets more than its share of the exploration.
9. A reward outside my range is never learned or logged.
10. A bandit's ids only rise, and a reward is only ever learned for the decision that has its id. Across a restore, that needs me to skip past every id that I handed out.
11. A decision's freshness starts at 1, and only a fade changes it, by multiplying it by `keep`. One that's too small for an F64 is 0. A fade changes only freshness and the fit, takes no longer for a longer log, and doesn't make memory grow with the number of fades.
12. However much I fade, no option is more uncertain than it is to a new bandit, to within rounding.
13. A `report_misses(before)` that succeeds is the same as reporting 0, oldest first, for just the logged decisions that are waiting and whose ids are below `before`, so a miss never replaces my reward. It takes about as long, plus at most a look through the log. If one of its zeros would be refused, it fails with `:out_of_range` or `:overflow`, and reports none.
14. A reseed changes only the draws to come, which are then those of a new bandit with that seed.

## Other rules
- The model's constant doesn't count toward the limit on features. With a regularization below about 1e-308, requests fail with `:overflow` instead, since the uncertainty's square doesn't fit in an F64.
- A request is refused if the exploration's denominator, times the number of options, times the number that tie for best, doesn't fit in an Int.
- Only a seed's low 64 bits count.
- A bandit whose next id is the largest Int, which only a skip or a damaged save can bring about, refuses to choose with `:overflow`.
- `remove_before` never passes an id that's still to come, so one that's skipped afterward is `:unknown_decision`. A negative id always is.
- A `keep` of -0.0 counts as 0.
- Once `fresh_rewards()` has faded to 0, the estimates are exactly a new bandit's.
- A fade turns a weight of the fit that's below about 1e-308 into 0, since such numbers would slow every call.
- A fade also fails with `:overflow` if the bandit's count of halvings wouldn't fit in an Int, which takes a damaged save or over 10¹⁵ fades.
- A policy's picks are checked against every decision that's passed for scoring, even one that's then skipped for having no reward.
- A recent score is refused whenever the plain score of the same log is, so a decision of freshness 0 can still cause `:not_finite`.
- A recent score goes by the F64s that `freshness` gives, which have fewer digits below about 1e-308. An `average_weight` that's too small for an F64 is 0.
- A saved bandit is refused if an item of its model's root is over 1e200, which no real one reaches, since learning could then overflow it.
