# Notes

## Open questions about the spec
- **How do a situation's features combine with an option's?** The spec doesn't say. A linear model of the two side by side would rank the options the same way in every situation, so the model has a weight for every pair of a situation's feature and an option's, as well as for each one alone.
- **What does scoring do with a decision that has no reward?** Leaving it out silently would skew the score for a user who only reports successes. So scoring is refused unless the caller says to skip such decisions, or what to count them as.
- **What is the score of a policy that never agrees with a logged choice?** Reweighting gives 0 with no error, which says nothing about the policy. So that is refused too, though the spec names only one refusal.
- **Should an id be safe across a crash?** Ids count from 0, so a bandit that's read from an older save gives some out again. A late reward for a lost decision is then learned for a different one. An id with a part that the caller changes at each start would be refused, but wouldn't be a plain counter.
- **Should rewards have a stated range?** Any finite reward that keeps the fit finite is accepted, and old rewards never fade. So one wild reward skews the fit for good, and one near the largest F64 can make later requests fail with `:overflow`. A setting for the range would refuse it.
- **Should a save have a checksum?** It has none, so a number that's changed to another finite one may still read, even a feature that's over the limit. A checksum would change the format, and rule out editing the JSON.
- **Should scoring refuse a decision that's passed twice?** It counts twice, so a log that's passed twice has an error about 30% too small. Going by ids would stop logs from several bandits being scored together.
- **Should estimates that differ only by rounding tie?** They tie only if they're exactly equal, so a new bandit sometimes favors one of several one-hot options. The logged probabilities are the true ones either way. A tolerance would change the choices that a seed gives.

## Rules that must always hold
1. Only an option that I said was eligible is ever chosen.
2. The probabilities in the log are exact fractions that sum to one, and are the ones that the choice was really drawn with.
3. No decision is learned from twice, however often or late I report it.
4. I never get a score for a policy that picks an option to which the log gave no chance.
5. A call that's refused changes nothing, and a NaN or an infinity never gets into what has been learned or logged, even from a save.
6. The estimates are those of a regularized linear fit to the rewards that I reported, and the highest optimistic estimate is the one that's favored.

## Other rules
- Two options in one request can't have the same name, since a policy couldn't say which it meant.
- The model's constant counts as a feature of 1 toward the limit on features, so with a regularization below 1e-24, every request is refused as too large.
- A saved bandit is refused if an item of its model's root is over 1e200, which no real one reaches, since learning could then overflow it.
- A bandit whose next id is the largest Int, which only a damaged save can bring about, refuses to choose with `:overflow`.
- A request is refused if the exploration's denominator, times the number of options, times the number that tie for best, doesn't fit in an Int.
- A policy's picks are checked against every decision that's passed for scoring, even one that's then skipped for having no reward.
- Only a seed's low 64 bits count.
