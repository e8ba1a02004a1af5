# bandit
This Stet package learns which option suits which situation, such as which layout to show on which device. You describe the situation and each eligible option as numbers, it chooses one, and you report a reward. It logs the probability of every choice, so it can also estimate how another policy would have done.

It fits a regularized linear model, favors the option with the highest optimistic estimate (LinUCB), and explores a little at random. It uses no files, clock or network. Add it to your program with `stet add PATH/TO/THIS/FOLDER my/bandit`.

```stet
import my/bandit { Bandit, Option, Settings, one_hot }

fn main() {
  var layouts = Bandit(Settings { situation_size: 1, option_size: 2 }, seed: 1)
  options = [
    Option { name: "list", features: one_hot(0, 2) },
    Option { name: "grid", features: one_hot(1, 2) },
  ]

  for visit in 0..2000 {
    is_on_phone = visit % 2 == 0
    choice = layouts.choose([if is_on_phone { 1.0 } else { 0.0 }], options)

    // Phones want the list, and others the grid. Report the misses as well as the clicks.
    clicked = is_on_phone == (choice.name == "list")
    layouts.report(choice.id, if clicked { 1.0 } else { 0.0 })
  }

  Console.print("a phone gets the list with {layouts.lottery([1.0], options).probability(0)}")

  // What if everyone had been shown the grid? The true answer is 0.5.
  score = bandit.score(layouts.log, (_situation, _options) => "grid")
  Console.print("always the grid would earn {score.mean.to_fixed(2)}")
}
```
```text
a phone gets the list with 39/40
always the grid would earn 0.50
```
demo/main.stet is a longer example. Build it with `stet build demo/main.stet -o tmp/demo`, and run `tmp/demo`.

## Choosing
`Bandit(settings, seed)` makes a bandit, and the same seed and calls give the same choices.

| Setting | Default | Meaning |
|-|-|-|
| `situation_size`, `option_size` | | They say how many features each has. |
| `regularization` | 1 | It pulls the model's weights toward 0. |
| `optimism` | 1 | An optimistic estimate is `expected + optimism * uncertainty`. Use about the size of your rewards. |
| `exploration` | `Probability(1, 20)` | This much is shared evenly among the options, and the rest among the best. With 0, few other policies can be scored. |
| `reward_range` | none | A reward outside it fails with `:out_of_range`. Set it if you can, as in `RewardRange { lowest: 0.0, highest: 1.0 }`, since one wild reward can skew the fit. |

`choose(situation, options)` picks an option and logs the decision. It returns the decision's `id`, and the option's `name`, `position` and `probability`. To look without choosing, `estimates` gives each option's `expected` reward and `uncertainty`, and `lottery` gives their probabilities.

The model has a constant, a weight for each feature, and one for each pair of a situation's feature and an option's. It doesn't learn from names, so give options different features, by `one_hot` if they have no others. Features work best from about -1 to 1. **A request fails with `:too_large` if a feature, or a pair's product, is over 10⁴ × √regularization.** So give a size in gigabytes, and not in bytes.

## Reporting
`report(id, reward)` learns from a reward, where more is better. It can come late or out of order, and a second one fails with `:already_reported`. `rewards_learned()` counts them.

`log` and `decision(id)` give the logged decisions, each with its `situation`, `options`, `lottery`, `chosen` position and `reward`. The log grows until you call `remove_before(id)`, which hands over the older decisions. Those then take no more rewards.

The bandit can't learn from clicks alone. In test/only_clicks.stet, it chooses best 12% of the time with just the clicks, and 96% with the misses too. `report_misses(before)` reports a 0 for each waiting decision whose id is below `before`, and returns how many there were. So report each click as it happens, and the misses on a timer:

```stet
import my/bandit { Bandit, Decision }

// Called every ten minutes, it leaves 10 to 20 minutes for a click. Start `noted` at 0.
fn on_timer(edit layouts: Bandit, edit noted: Int) -> List<Decision> {
  _ = layouts.report_misses(noted)
  finished = layouts.remove_before(noted)  // Leave this out to keep them in the log.
  noted = layouts.next_id
  finished
}
```
**Call `report_misses` before `remove_before`,** since a decision that's removed while it's waiting is never learned from.

**If you also [fade](#letting-old-rewards-fade), wait for clicks for at most a twentieth of the half-life.** This timer waits for up to two of its periods, so run it at least 40 times in each half-life.

## Scoring another policy
`score(log, policy)` takes a function from a situation and its options to an option's name. `score_random(log, policy)` takes one that returns a `Lottery`, such as `Lottery.even(options.size)`, `Lottery.of(tickets)` or a bandit's `lottery`. A policy that was fitted to the same log will score too well, so score it on other decisions.

This is inverse propensity scoring. Each decision gets a weight, which is the policy's probability of the logged choice divided by the logged probability.

| A `Score` has | Meaning |
|-|-|
| `mean`, `standard_error` | They are the estimated reward for each decision, and its error. |
| `normalized_mean` | It's the weighted average of the rewards, which is slightly biased but usually steadier. |
| `decisions`, `effective_decisions` | They say how many were scored, and how many those are worth. If the second is small, trust neither the mean nor its error. |
| `average_weight` | It's near 1 when the log has tried what the policy picks. |

**Unless `average_weight` is from 0.9 to 1.1, trust neither `mean` nor its error,** however many effective decisions there are. At 0.5, about half of the policy's picks are missing from the log, and count as earning 0. Well above 1, a few lucky picks count for too much. Only more decisions or more exploration can settle such a score.

Scoring fails with `:no_chance` if the policy could pick an option that had probability 0 in some decision, or wasn't eligible there. It fails with `:no_evidence` if the policy never agrees with a logged choice. It fails with `:no_reward` if a decision has none, unless you add `:skip` or `:count_as(0.0)` as the last argument. If you only report clicks, use `:count_as(0.0)`, which affects the score and teaches the bandit nothing.

You can score several bandits' logs together, if each had its own seed. **Pass each decision only once.** Scoring doesn't compare ids, so a log that's passed twice gets an error about 30% too small.

## Saving and restarting
Save a `Bandit` or a `Decision` with `json.encode` or `bytes.encode`. A bandit that's read back knows nothing of what happened after the save, so it would give out the same ids and make the same draws again. Before it chooses, skip past any id that you could have handed out, and give it a new seed:

```stet
import json
import my/bandit { Bandit }

fn restart(saved: Str) -> Bandit {
  var layouts = json.decode<Bandit>(saved)
  layouts.skip_to(Clock.now().micros())
  layouts.reseed(Random.bytes(8).load_le64(0))
  layouts
}
```
**Each worker needs its own seed,** and so does each restart. Bandits that make the same draws don't explore as their logs say, so a score of those logs can be far off, with a small error.

The time will do for the skip if the clock doesn't go back, and you average under a million decisions a second. Skip a new bandit too, if an earlier one may have crashed before its first save. Decisions that were waiting still take rewards, so report the clicks since the save again if you can, or they'll count as misses.

## Letting old rewards fade
If tastes change, call `fade(keep)` on a timer. Each decision has a `freshness(id)`, which starts at 1, and a fade multiplies it by `keep`, even if the decision is waiting or removed. A reward counts by its decision's freshness, whenever you report it. The regularization never fades, so uncertainty grows back toward a new bandit's, and a neglected option gets tried again.

Choose a half-life, which is how long a reward takes to lose half its weight, and fade a few dozen times in each:

```stet
import my/bandit { Bandit }

// Called every hour with a half-life of a week, it keeps about 0.9959.
fn let_time_pass(edit layouts: Bandit, elapsed: Duration, half_life: Duration) {
  layouts.fade(0.5.pow(elapsed.float_seconds() / half_life.float_seconds()))
}
```
**Too short a half-life makes for worse choices.** `fresh_rewards()`, the rewards' total freshness, settles at about 1.44 times the rewards in one half-life, and that has to be enough to tell your options apart. After the change in test/changing_tastes.stet, it chooses best 94% of the time with a half-life of 6,600 decisions, 73% with one of 300, and 1% with no fades.

**If you report misses, wait for clicks for at most a twentieth of the half-life.** Clicks count while their misses are still waiting, so whatever was chosen lately looks too good. It chooses best about 90% of the time at that limit, in test/late_misses.stet, and about 60% if the wait is a whole half-life. If clicks take longer to come, lengthen the half-life.

`score` and `score_random` ignore freshness. To ask how a policy would do now, call a bandit's `score_recent(policy)` or `score_recent_random(policy)`. They score its own log by freshness, and take the same last argument.

## What's proved
These hold for any calls on one bandit:
- A choice is one of the options that you passed. The logged probabilities are exact fractions that sum to one, and are shared out as `exploration` says. The choice is a single draw by them, with Stet's `random` trusted to be fair.
- A request is refused if it has no options, a repeated name, the wrong number of features, or a feature that isn't finite or is over the limit.
- At most one reward is accepted for a decision, counting a miss as one. The model learns it once, with that decision's situation, option and freshness. A reward outside your range is never learned or logged.
- `report_misses` logs a 0 for just the waiting decisions below its id, and teaches them oldest first.
- Ids only rise, and a skipped one never becomes a decision. A logged decision never changes, except to gain its reward, and only a fade changes its freshness.
- A fade leaves the log, the ids and the draws alone, and a reseed changes only the draws.
- A call that's refused changes nothing. No call that changes a bandit panics, even on one from a damaged save, unless memory runs out.
- No logged feature or reward, no weight of the fit, and neither a score's means nor its error is ever NaN or infinite.
- No scoring call gives a score if the policy could pick an option that the log gave no chance, and a policy that the log covers never gets `:no_chance`. A missing reward is skipped or filled in only if you ask. That's for a policy whose answer depends only on what it's asked.

## What's only tested
- The numbers are right. The estimates, freshness and scores agree with textbook versions, and options are drawn as often as their probabilities say. The matrix behind the uncertainties stays finite, and `average_weight` is finite and never negative.
- Ordinary calls succeed. The proofs would still hold if they failed with `:overflow`, or scores with `:not_finite` or `:no_evidence`.
- After a million decisions with rewards from 0 to 1, every option's expected reward is within 0.001 of an exact fit's, in situations like those it has learned from. That's tested with up to 20 weights.
- The bandit learns, and the advice above on misses, fades, seeds and `average_weight` works in simulated worlds.
- A saved bandit goes on as the original would, and saves from earlier versions still read. Ids stay safe across a restart if you skip as advised.
- Policies that fail or keep state are scored properly.
- A new model takes the memory that's given below, and memory doesn't grow with the number of fades.

A save is checked against the rules as it's read, so one with a NaN, or with probabilities that don't sum to one, is refused.

## Edge cases
NOTES.md has the rarer ones.

### Settings and requests
An argument outside its range is a panic, such as `Probability(3, 2)`, a regularization of 0, or a `RewardRange` whose ends aren't finite and in order. Features are limited because rounding could spoil the fit, so features of 1 need a regularization of at least 1e-8. Options tie for best if only rounding could tell them apart, by the rule in NOTES.md. A valid request can still fail with `:overflow` or `:too_many_tickets`, if its numbers don't fit. A `Lottery` holds whole `tickets` out of a `total`, and its `probability(position)` is in lowest terms.

### Rewards and misses
A reward that's refused leaves its decision waiting. A click that comes after its miss fails with `:already_reported`, and the 0 stays. `report_misses` takes any id, and passes over removed and skipped ones. If there's a miss, it fails with `:out_of_range` if your range leaves out 0, and with `:overflow` if a 0 would overflow the fit, which takes enormous rewards. It then reports none. To get past an overflow, report the zeros one at a time, and remove the decision that's refused.

### Skips and saves
A skip to below `next_id` fails with `:backward`. A reward for a skipped id fails with `:unknown_decision`, or with `:removed` once `remove_before` has passed it. Skips leave gaps, so to keep the last n decisions, take `remove_before`'s id from `log`, and not from `next_id - n`.

A save has no checksum, so one whose numbers were changed to other finite ones may still read. An old save reads whatever features it logged, and the limit only applies to its new requests. If rounding had already spoiled its fit, there's no warning, and `fade(0.0)` starts the fit again. When you upgrade the package, `stet check` may ask you to confirm that saved bandits read as before. They do, so run the `stet accept` command with `:same` that it prints.

### Fades
A `keep` of 1 changes nothing, and 0 gives exactly a new bandit's estimates. One that's NaN or outside 0 to 1 fails with `:bad_keep`, and a fade that would overflow the fit fails with `:overflow`. Each fade adds about 10⁻¹⁶ of rounding, which only fades with the rewards. A decision of freshness 0 still takes its reward, but teaches nothing. `freshness` is none for an id that isn't in the log.

### Recent scores
Let p be a scored decision's share of their total freshness, w its weight and r its reward, and let Q be Σ p².

| In a recent score | It's |
|-|-|
| `mean`, `normalized_mean` | Σ pwr, and Σ pwr / Σ pw. |
| `standard_error` | √(Σ p(wr − mean)² × Q / (1 − Q)), or none unless two scored decisions have a freshness above 0. |
| `decisions`, `effective_decisions` | How many were scored, whatever their freshness, and (Σ pw)² / Σ (pw)². |
| `average_weight` | Σ pw. |

Even a decision of freshness 0 can have a score refused, until you remove it. It's also `:no_evidence` if only such decisions agree with the policy.

## Speed and memory
With d = (situation_size + 1) × (option_size + 1), the model takes about 4d² bytes. A decision takes time in proportion to d², plus at most d × option_size for each option. A fade takes time in proportion to d³, however long the log is. These times are for one core, from test/large.stet and test/many_fades.stet.

| Situation features | Option features | Options | To choose and report | To fade |
|-:|-:|-:|-:|-:|
| 4 | 4 | 4 | 3 µs | 16 µs |
| 10 | 10 | 20 | 23 µs | 0.5 ms |
| 50 | 20 | 100 | 1.2 ms | 0.2 s |
| 4 | 4 | 100,000 | 20 ms | 16 µs |

- A million of the first row's decisions take about 650 MB, and 0.2 s to score. A decision logs all its options' features, so one among n one-hot options takes about 8n² bytes. After the first fade, each takes 16 bytes more. A skip's length costs nothing.
- `remove_before` takes time in proportion to the decisions that it keeps, so remove many at a time.
- `report_misses` takes as long as reporting its zeros one at a time, plus a look through the log. Like a fade, it copies the model while it runs.
- If some features follow from others, as one-hot options do, the model starts to keep extra digits after about 25,000 rewards, or 50 with features at the limit. A long run then takes up to about 1.3 times as long. At worst, the model takes twice the memory, a reward two and a half times as long, and a fade four times.

## Working on the package
bandit.stet and its parts in bandit/ have the public calls, and the other modules do the arithmetic. Check a change with `stet prove --thorough` and `stet test --thorough --scripts`.

- tests/ checks the public calls, with a file for each subject. tests/shared/ has the helpers, and a .tests file beside a module checks that module.
- test/ has scripts for what needs a built program, such as long runs and timings. `--scripts` runs them.
- slow/ has a script that's too slow for every change. Run `sh slow/many_worlds.sh` after you change the model's arithmetic.
