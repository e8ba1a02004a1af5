# bandit
A Stet package that learns which option suits which situation, and estimates from its own log how another policy would have done. You describe the situation and each eligible option as numbers, and report a reward for each choice. It fits a regularized linear model, favors the option with the highest optimistic estimate (LinUCB), and explores a little at random.

Add it to your program with `stet add PATH/TO/THIS/FOLDER my/bandit`. It uses no files, clock or network.

```stet
import my/bandit { Bandit, Option, Settings, one_hot }

fn main() {
  var layouts = Bandit(Settings { situation_size: 1, option_size: 2 }, seed: 1)
  options = [
    Option { name: "list", features: one_hot(0, 2) },
    Option { name: "grid", features: one_hot(1, 2) },
  ]

  for visit in 0..2000 {
    is_on_phone = visit % 2 == 0
    choice = layouts.choose([if is_on_phone { 1.0 } else { 0.0 }], options)

    // Phones want the list, and others the grid. Report the misses as well as the clicks.
    clicked = is_on_phone == (choice.name == "list")
    layouts.report(choice.id, if clicked { 1.0 } else { 0.0 })
  }

  Console.print("a phone gets the list with {layouts.lottery([1.0], options).probability(0)}")

  // What if everyone had been shown the grid? The true answer is 0.5.
  score = bandit.score(layouts.log, (_situation, _options) => "grid")
  Console.print("always the grid would earn {score.mean.to_fixed(2)}")
}
```
```text
a phone gets the list with 39/40
always the grid would earn 0.50
```
demo/main.stet is a longer example, in which the eligible options vary. Build it with `stet build demo/main.stet -o tmp/demo`, and run `tmp/demo`.

## Choosing and learning
| Call | What it does |
|-|-|
| `Bandit(settings, seed)` | Makes a bandit. The same seed and calls give the same choices. |
| `choose(situation, options)` | Picks one of the options and logs it. Returns the decision's `id`, and the option's `name`, `position` and `probability`. |
| `report(id, reward)` | Learns from a reward, where more is better. It can come late or out of order. A second one fails with `:already_reported`. |
| `report_misses(before)` | Reports a 0 for each waiting decision whose id is below `before`, and returns how many there were. See below. |
| `estimates(situation, options)` | Returns each option's `expected` reward and `uncertainty`. |
| `lottery(situation, options)` | Returns the probabilities that `choose` would use now. |
| `log`, `decision(id)` | The logged decisions. Each has its `situation`, `options`, `lottery`, `chosen` position and `reward`. |
| `remove_before(id)` | Hands over older decisions, which then take no more rewards. The log grows until you call it. |
| `skip_to(id)`, `next_id` | Sets, or reads, the next decision's id. A skip to below `next_id` fails with `:backward`. |
| `reseed(seed)` | Makes the draws to come those of a new bandit with that seed, and changes nothing else. |
| `fade(keep)` | Makes every decision so far count for less. See below. |
| `freshness(id)` | How much a logged decision counts, from 1 down to 0. It's none for any other id. |
| `rewards_learned()`, `fresh_rewards()` | How many rewards it has learned from, and their total freshness. |

| Setting | Default | Meaning |
|-|-|-|
| `situation_size`, `option_size` | | How many features each has. |
| `regularization` | 1 | How strongly the weights are pulled toward 0. It also sets the limit on features, so features of 1 need at least 1e-8. |
| `optimism` | 1 | The optimistic estimate is `expected + optimism * uncertainty`. Use about the size of your rewards. |
| `exploration` | `Probability(1, 20)` | This much is shared evenly among the eligible options, and the rest among those that tie for best. With 0, few other policies can be scored. |
| `reward_range` | none | With `RewardRange { lowest: 0.0, highest: 1.0 }`, any finite reward below 0 or above 1 fails with `:out_of_range`, and its decision still waits. Both ends have to be finite, and in order. Set it if you can, since one wild reward can skew the fit until it has faded away. |

An option ties for best if its optimistic estimate falls short of the highest by at most 10⁻¹² × (|expected| + optimism × uncertainty), by its own figures, so that rounding doesn't pick a favorite.

The model has a constant, a weight for each feature, and one for each pair of a situation's feature and an option's. It doesn't learn from names, so give options different features, by `one_hot` if they have no others. Features work best from about -1 to 1. **A request fails with `:too_large` if a feature, or a pair's product, is over 10⁴ × √regularization,** since rounding could spoil the fit. So give a size in gigabytes, and not in bytes. Within the limit, every option's expected reward is within 0.001 of the exact fit's, for rewards from 0 to 1, situations like those it has learned from, and runs of a million decisions.

A `Lottery` keeps probabilities as whole `tickets` out of a `total`, and its `probability(position)` is a fraction in lowest terms.

## When only clicks are reported
The bandit can't learn from clicks alone, and in test/only_clicks.stet it then chooses the best of four options 12% of the time. With the misses too, that's about 96%. So report each click as it happens, note `next_id` on a timer, and pass it to `report_misses` once those decisions have had their time to be clicked:

```stet
import my/bandit { Bandit, Decision }

// Called every ten minutes, it gives each decision 10 to 20 minutes to be clicked. Start `noted` at 0.
fn on_timer(edit layouts: Bandit, edit noted: Int) -> List<Decision> {
  _ = layouts.report_misses(noted)
  finished = layouts.remove_before(noted)  // Leave this out to keep them in the log.
  noted = layouts.next_id
  finished
}
```
**Call `report_misses` before `remove_before`,** since a decision that's removed while it's waiting is never learned from.

**If you also fade, wait for clicks for at most a twentieth of the half-life.** This timer waits for up to two of its periods, so run it at least 40 times in each half-life. [Letting old rewards fade](#letting-old-rewards-fade) says why.

It's the same as reporting 0.0 for each of those decisions, oldest first. They stay in the log, and a click that comes later fails with `:already_reported`. `before` can be any number, and removed and skipped ids are passed over. A bandit that's read back doesn't know of the clicks since its save, so report those again first if you can, or they'll count as misses.

If there's no miss to report, it returns 0. Otherwise it fails with `:out_of_range` if your `reward_range` leaves out 0, and with `:overflow` if one of the zeros would overflow the fit, which takes enormous rewards. Either way it reports none of them, and they all still wait. To get past a decision that overflows, report the zeros one at a time, and then remove the decision that was refused.

## Letting old rewards fade
If tastes change, call `fade(keep)` on a timer. Each decision has a freshness, which starts at 1, and a fade multiplies it by `keep`, whether the decision is rewarded, waiting or removed. A reward counts in the fit by its decision's freshness, whenever you report it. The regularization never fades, so uncertainty grows back toward a new bandit's, and a neglected option gets tried again.

Choose a half-life, which is how long a reward takes to lose half its weight, and work out `keep` from the time between fades:

```stet
import my/bandit { Bandit }

// Called every hour with a half-life of a week, it keeps about 0.9959.
fn let_time_pass(edit layouts: Bandit, elapsed: Duration, half_life: Duration) {
  layouts.fade(0.5.pow(elapsed.float_seconds() / half_life.float_seconds()))
}
```
**Too short a half-life makes for worse choices,** since the bandit forgets what it knew and keeps trying poor options. `fresh_rewards()` settles at about 1.44 times the rewards in one half-life, which has to be enough to tell your options apart. In test/changing_tastes.stet, the best options change, and there's a fade after every 1,000 decisions. This is how often it typically chooses the best one, from 10,000 to 20,000 decisions later:

| `keep` | Half-life, in decisions | Best choices |
|-:|-:|-:|
| 1 | never fades | 1% |
| 0.9 | 6,600 | 94% |
| 0.1 | 300 | 73% |

**If you report misses, wait for clicks for at most a twentieth of the half-life,** which means running their timer at least 40 times in each half-life. Clicks count at once, while their misses are still waiting, so whatever was chosen lately looks too good. In test/late_misses.stet, with a half-life of 6,600 decisions, it chooses best about 90% of the time at that limit, and about 60% if the wait is a whole half-life. If clicks take longer to come, lengthen the half-life.

A `keep` of 1 changes nothing, and 0 gives exactly a new bandit's estimates. A freshness that's too small for an F64 is 0, and such a decision's reward is checked, logged and counted, but teaches nothing. A `keep` that's NaN or outside 0 to 1 fails with `:bad_keep`, and a fade that would overflow the fit fails with `:overflow`.

A fade costs as much as many decisions (see Speed), and adds about 10⁻¹⁶ of rounding that only fades with the rewards. So a few dozen fades in each half-life are better than one for each decision.

## Saving and restarting
A `Bandit` and a `Decision` can be saved with `json.encode` or `bytes.encode`. A bandit that's read back knows only what had happened when it was saved. It would give out later ids again, and learn a lost decision's late reward for a new one. It would also repeat the draws that followed the save. So before it chooses, skip to a number above any id that you could have handed out, and give it a new seed:

```stet
import json
import my/bandit { Bandit }

fn restart(saved: Str) -> Bandit {
  var layouts = json.decode<Bandit>(saved)
  layouts.skip_to(Clock.now().micros())
  layouts.reseed(Random.bytes(8).load_le64(0))
  layouts
}
```
**Each worker needs its own seed,** and so does each restart. Bandits with the same seed, or from the same save, make the same draws. Together they don't explore as their logs say, so a score of those logs can be far off, with a small error.

For the skip, the time in microseconds will do if the clock doesn't go back, and you average under a million decisions a second. Ids don't say which bandit they came from, so skip a new bandit too, if an earlier one may have crashed before its first save.

The log and the fit stay as they were, and so do the choices to come if you don't reseed. Decisions that were waiting still take rewards. A reward for a skipped id fails with `:unknown_decision`, or with `:removed` once a later `remove_before` has passed it. Freshness, skips and reseeds are saved, and a skip's length costs neither time nor memory. Skips leave gaps in the ids, so to keep the last n decisions, take `remove_before`'s id from `log`, and not from `next_id - n`.

A save from an earlier version reads whatever features it logged, and its waiting decisions take rewards. The limit applies to its new requests. If rounding had already spoiled its fit, `fade(0.0)` starts the fit again.

## Scoring another policy
`score(log, policy)` takes a function from a situation and its options to an option's name. `score_random(log, policy)` takes one that returns a `Lottery`, such as `Lottery.even(options.size)`, `Lottery.of(tickets)` or a bandit's `lottery`. A policy that was fitted to the same log will score too well, so score it on other decisions.

| A `Score` has | Meaning |
|-|-|
| `mean`, `standard_error` | The estimated reward for each decision, by inverse propensity scoring, and its error. |
| `normalized_mean` | The weighted average of the rewards, which is slightly biased but usually steadier. |
| `decisions`, `effective_decisions` | How many were scored, and how many they're worth. If the second is small, trust neither the mean nor its error. |
| `average_weight` | The mean, over the scored decisions, of the policy's probability of the logged choice divided by the logged probability. It's near 1 when the log has tried what the policy picks. |

**Unless `average_weight` is from 0.9 to 1.1, trust neither `mean` nor its error,** however many effective decisions there are. At 0.5, about half of the policy's picks are missing from the log, and `mean` counts them as earning 0. Well above 1, a few lucky picks count for too much. Only more decisions or more exploration can settle such a score.

Scoring fails with `:no_chance` if the policy could pick an option that had probability 0 in some decision, or wasn't eligible there. It fails with `:no_evidence` if the policy never agrees with a logged choice. It fails with `:no_reward` if a decision has none, unless you add `:skip` or `:count_as(0.0)` as the last argument. If you only report successes, use `:count_as(0.0)` for the decisions that `report_misses` has yet to reach. That only affects the score, and teaches the bandit nothing.

`score` and `score_random` ignore freshness. To ask how a policy would do now, call a bandit's `score_recent(policy)` or `score_recent_random(policy)`, which score its own log and take the same last argument. For each scored decision, let p be its share of their total freshness, w the policy's probability of its choice divided by the logged one, and r its reward. Let Q be Σ p².

| In a recent score | It's |
|-|-|
| `mean`, `normalized_mean` | Σ pwr, and Σ pwr / Σ pw. |
| `standard_error` | √(Σ p(wr − mean)² × Q / (1 − Q)), or none unless two scored decisions have a freshness above 0. |
| `decisions`, `effective_decisions` | How many were scored, whatever their freshness, and (Σ pw)² / Σ (pw)². |
| `average_weight` | Σ pw. |

The refusals above apply to every logged decision, even one of freshness 0, until you remove it. It's also `:no_evidence` if no scored decision with a freshness above 0 agrees with the policy.

**Pass each decision only once.** One that's passed twice counts twice, so a log that's passed twice gets an error about 30% too small. Scoring doesn't compare ids, since the logs of several bandits can be scored together, if each had its own seed.

## Speed
With d = (situation_size + 1) × (option_size + 1), the model takes about 4d² bytes, and a decision takes time in proportion to d², plus at most d × option_size for each option. These times are from test/large.stet, on one core. The first run's million decisions take about 650 MB, and 0.2 s to score.

| Situation features | Option features | Options | To choose and report |
|-:|-:|-:|-:|
| 4 | 4 | 4 | 3 µs |
| 10 | 10 | 20 | 23 µs |
| 50 | 20 | 100 | 1.2 ms |
| 4 | 4 | 100,000 | 20 ms |

Where rounding could show in an estimate, the model keeps part of itself with twice the digits. That starts by itself if some features follow from others, as one-hot options do: after about 25,000 rewards with features near 1, or 50 at the limit. A long run then typically takes up to 1.3 times as long. At worst, the model takes twice the memory, a reward two and a half times as long, and a fade four times.

`remove_before` takes time in proportion to the decisions that it keeps, so remove many at a time. A decision logs the features of all its options, so one among n one-hot options takes about 8n² bytes.

`report_misses` takes as long as reporting its zeros one at a time, plus a look through the log up to `before`. If it finds any, it also makes a second copy of the model while it runs, which takes about as long as learning one reward. In test/many_misses.stet, a million misses with no features take 0.1 s.

A fade takes time in proportion to d³, which is less than half as long as learning d rewards in the models below, however long the log is. It needs a second copy of the model while it runs. Once a bandit has been faded, each new decision in its log takes 16 more bytes. These times are from test/many_fades.stet, where choosing and fading a million times with no features takes 0.4 s.

| Situation features | Option features | To fade |
|-:|-:|-:|
| 4 | 4 | 16 µs |
| 10 | 10 | 0.5 ms |
| 50 | 20 | 0.2 s |

## What's proved
The proofs leave out three things, which are only tested:
- **That the numbers are right.** That goes for the estimates, freshness, `fresh_rewards()` and the scores.
- **That an ordinary call succeeds.** The proofs would still hold if ordinary requests, rewards, misses and fades failed with `:overflow`, or ordinary scores with `:not_finite` or `:no_evidence`.
- **What happens across a restart.** The rules are about one bandit. One that's read back doesn't know of the ids and rewards since its save, so its ids are safe only if you skip far enough.

**Choosing**
- A bandit starts with the settings and the seed that you gave it. A reseed never fails, gives it the generator of a new bandit with that seed, and changes nothing else.
- A choice is one of the options that you passed, and had a probability above 0.
- A decision's probabilities are exact fractions that sum to one. The exploration is shared evenly, and the rest goes evenly to the options that tie for best, by the rule above in F64 arithmetic. If the exploration is above 0, every option has a chance.
- The choice comes from a single draw among all the tickets of the lottery that's logged, and the bandit's generator then moves on. The proof stops at Stet's `random`, which is trusted to make each ticket equally likely.
- A request is refused if it has no options, a repeated name, the wrong number of features, or a feature that isn't finite or is over the limit. Any other request can fail only with `:overflow`, or with `:too_many_tickets` if the exploration's denominator times the square of the number of options doesn't fit in an Int.

**Learning**
- Whatever calls are made on a bandit, at most one reward is accepted for a decision, counting a miss as one. The model learns once from each, with that decision's situation, chosen option and freshness.
- A reward outside your `reward_range` is never learned or logged.
- If a decision is waiting, a finite reward for it fails with `:out_of_range` if it's outside that range. Inside it, the only failure is `:overflow`.
- `:already_reported` always means that the decision has a reward in the log. That may be a miss's 0, and not the reward that you sent.
- A decision in the log never changes, except to gain its reward.
- A bandit's ids only rise, no two decisions in its log have the same one, and a skipped id never becomes a decision. A skip leaves the log, the fit and the generator alone, and fails only if it's backward.
- A `choose`, a `report`, a `report_misses`, a `fade` or a `skip_to` that's refused changes nothing.
- `choose`, `report`, `report_misses`, `fade`, `skip_to`, `reseed` and `remove_before` never panic, even on a bandit from a damaged save. That leaves out running out of memory.
- No feature or reward in the log, and no weight of the fit, is ever NaN or infinite. For the matrix behind the uncertainties, that's only tested.

**Misses**
- A `report_misses(before)` that succeeds logs a 0 for each waiting decision below `before`, and teaches them to the model oldest first. It returns how many there were, and `rewards_learned()` rises by as many.
- It never replaces a reward that's in the log, and leaves a decision whose id is `before` or above as it was. It leaves the ids, the settings and the generator alone.
- With no miss to report, it returns 0 and changes nothing. Otherwise it fails with `:out_of_range` if your range leaves out 0. If 0 is allowed, the only failure is `:overflow`.

**Fading**
- A fade leaves the log, the ids, the settings, the generator and `rewards_learned()` alone. A `keep` of 1 succeeds and changes nothing, and a fade by 0 that succeeds leaves exactly a new bandit's fit.
- A fade fails with `:bad_keep` if `keep` is NaN or outside 0 to 1. With any other `keep`, the only failure is `:overflow`.
- `freshness(id)` gives a number for each logged decision, and none for any other id. No call but `fade` changes that number.
- Apart from a few totals, fading stores at most one item for each logged decision.

**Scoring**
- None of the four scoring calls gives a score if your policy could pick an option that the log gave no chance, however stale that decision is. A policy that the log covers never gets `:no_chance`.
- A score's `decisions` is the number in the log, less those with no reward if you asked to skip them. That each of them gets its right weight in the means is only tested.
- With `:refuse`, a missing reward means that there's no score.
- A score's two means and its error are never NaN or infinite.

The proofs about scoring are for a policy whose answer depends only on what it's asked. One that can fail, keeps state or has effects is only tested.

## What's only tested
- The fit and its uncertainty agree with a textbook ridge regression, for tiny and huge rewards and for wide models. The fit is still right after a long run, and the bandit learns.
- After a million decisions, with features of every size up to the limit, with or without fades, the expected rewards are within 0.001 of an exact fit's, even for options that haven't been tried. That's tested with up to 20 weights.
- After fades of every size, and with late rewards, the fit agrees with a textbook weighted one, and no option is more uncertain than it is to a new bandit. Freshness and `fresh_rewards()` agree with plain products, and a bandit that fades follows a change in tastes.
- `report_misses` leaves exactly the save that reporting each 0 by hand would, and a bandit that's told only of clicks and calls it learns. So does one that also fades, at the longest wait for clicks that's advised.
- The matrix behind the uncertainties stays finite, on inputs of every size.
- One-hot options that haven't been tried get the same chance, even after fades.
- Options are drawn as often as their probabilities say, and a `Probability` is in lowest terms.
- The scores' arithmetic agrees with the textbook's, for weights of every size and each way of treating a missing reward. `mean` is unbiased, and `:refuse` is the default. A score is the same in any unit of reward from 1e-250 to 1e250.
- `average_weight` is never negative, NaN or infinite. In logs that rarely tried a policy's picks, a score that passes the rule on it is within four standard errors of the truth, plus a tenth of the largest reward.
- Recent scores agree with their formulas, even if one decision has nearly all the freshness, and with the plain scores if there were no fades.
- A saved bandit goes on as the original would, with its skips and fades, and saves from earlier versions still read. Workers that start from one save, each with its own seed, choose as often as their logs say.
- A new model takes the memory that's given under Speed, and removed decisions take only their own. Memory doesn't grow with the number of fades.

## What's checked at run time
The rules of a saved bandit or decision are checked as it's read, such as that its probabilities sum to one, that its ids rise, that its range is valid and holds every logged reward, that no freshness is above 1, and that it holds no NaN or infinity. A save has no checksum, so one whose numbers were changed to other finite ones may still read.

An argument outside its stated range, as in `Probability(3, 2)`, a regularization of 0 or a `RewardRange` from 1 to 0, is a panic.
