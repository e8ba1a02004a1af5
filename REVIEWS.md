# Reviews

## 2027-01-07, at 5f6e902
Two bugs, both in the fit, and both with features that are large but accepted. With features near 1, I found none.

### Bugs
Both break rule 6 in NOTES.md, which says that the estimates are those of a regularized linear fit. README.md says that features work best from -1 to 1, but it accepts them up to 10¹², as the point where "rounding would soon spoil the fit". SPEC.md gives the size of a request as a feature. Neither bug gives any warning.

**1. With a feature in the millions or more, an option that hasn't been tried gets a wrong expected reward.**

```stet
var player = Bandit(Settings { situation_size: 1, option_size: 3, optimism: 0.0 }, 1)
options = List.filled_by(3, at => Option { name: "{at}", features: one_hot(at, 3) })
for i in 0..10 {
  choice = player.choose([F64(i % 7 + 1) * 1e8], [options[i % 2]])  // 100 to 700 MB
  player.report(choice.id, if i % 3 == 0 { 1.0 } else { 0.0 })
}
```
- Right: `estimates([4e8], options)` expects 0.403, 0.431 and **0.278**, by the normal equations in 120-digit arithmetic. So `lottery` should give 58/60 to the second option. The program agrees if 1e8 and 4e8 are changed to 1e3 and 4e3.
- Seen: 0.403, 0.431 and **1.360**, though every reward was 0 or 1. The third option gets the 58/60.
- With 1,000 rounds and 1e7 for 1e8, it expects -0.265 for 0.223. With 1e6, it's 0.198.
- Fading makes it worse. With the situation 1.8e9 + i, a time in seconds, 10,000 rounds and `fade(0.9)` after every 100, it expects **1265** for 0.222 at 1.8e9 + 10,000.
- With the default optimism, the option's huge uncertainty decides the choice, so the error shows only in `estimates`.

**2. With fades and a feature near the limit, the fit drifts off even for options that are tried all the time.**

```stet
var player = Bandit(Settings { situation_size: 1, option_size: 3 }, 3), world = random.new(103)
options = List.filled_by(3, at => Option { name: "{at}", features: one_hot(at, 3) })
for i in 0..3_000_000 {
  x = world.float()
  choice = player.choose([x * 1e12], options)
  clicked = world.chance(0.2 + 0.2 * F64(choice.position) * x)
  player.report(choice.id, if clicked { 1.0 } else { 0.0 })
  if i % 1000 == 999 {
    player.fade(0.99)
    _ = player.remove_before(player.next_id)
  }
}
```
- Right: `estimates([5e11], options)` expects **0.199, 0.313 and 0.399**, by a weighted least-squares line through each option's own rewards. The true rates are 0.2, 0.3 and 0.4.
- Seen: **0.164, 0.176 and 0.336**. The last has an uncertainty of 0.0034, so it's off by 18 times that.
- It was first off by over 0.02 after 615,000 decisions. The seeds 1 and 2, with worlds 101 and 102, went as far off as 0.15 and 0.04.
- With no fades the error stayed below 0.001, and with 1e11 for 1e12, below 0.002.

### For the owner to decide
README.md or NOTES.md names each of these gaps. I tried them, and they could hurt a user.
- **A late click looks like a repeat.** After `report_misses`, it fails with `:already_reported` and the 0 stays. A caller who takes that failure for a retry's success can't tell that clicks are being lost. After a restore, clicks since the save become misses too.
- **A `reward_range` that leaves out 0,** such as 1 to 5, makes `report_misses` fail whenever there's a miss. The README's `on_timer` would then never reach `remove_before`. One zero that overflows holds up all the others in the same way, but that took a reward of 1.7e308.
- **There's no `reward_range` by default.** After one reward of 1e9 among 0s and 1s, the worse option still had 39/40 of the chance 100,000 decisions later.
- **A restore without `skip_to`** learned a lost decision's click for a new decision, which had chosen another option.
- **A save has no checksum.** One changed digit turned an expected reward of 0.67 into 9.67, and it still read. So did 64% of the one-byte changes to a small binary save.
- **A log that's scored twice** got a standard error of 0.040, in place of 0.057.
- **`report_misses` looks through the whole log each time,** as the ticket allows. Keeping the log and calling it after every 100 decisions took 0.25 s for 100,000 decisions, and 29 s for a million.

### What else I tried
- 2,000 random runs of 150 calls, against a separate model in 120-digit arithmetic. They mixed choices, late rewards, misses, ranges, removals, skips past 2⁵³, fades from 0 to 1, both kinds of save, odd names and the four scores. All agreed, the estimates to about 10⁻¹⁴.
- Options with identical histories tied, with features up to 1e6. Near 1e9, rounding often split them after fades.
- Saves of a million decisions, of 100,000 options and of sizes 50 and 50 read back exactly, within 2 s. Every save that was cut short was refused, and no damaged one that read caused a panic.
- The README's examples build, run and release in a program that adds the package. A caller can't change the log, or build an invalid `Decision`, `Lottery` or `Probability`.

## 2027-01-07, at 86533b9
A second review of the same code, which looked where the first didn't. I found one bug, a new way to get the two wrong answers above. With a regularization of 1e-6 or more and features near 1, I found none.

### Bug
**A small regularization spoils the fit, even with every feature from 0 to 1.** That breaks rule 6 in NOTES.md, with no warning. A regularization of 0 is a panic, so someone who wants next to none will pass a tiny one, and README.md accepts any down to 1e-24. Its warning is only about large features, and its advice to scale them doesn't help here.

```stet
settings = Settings { situation_size: 1, option_size: 3, optimism: 0.0, regularization: 1e-15 }
var player = Bandit(settings, 1)
options = List.filled_by(3, at => Option { name: "{at}", features: one_hot(at, 3) })
for i in 0..100_000 {
  choice = player.choose([F64(i % 7 + 1) / 8.0], [options[i % 2]])
  player.report(choice.id, if i % 3 == 0 { 1.0 } else { 0.0 })
}
```
- Right: `estimates([0.5], options)` expects 0.333, 0.333 and **0.222**, by the normal equations in 100-digit arithmetic. That holds for each regularization below, so the third option, which hasn't been tried, should get 1/60 from `lottery`.
- Seen: 0.333, 0.333 and **-0.272**, though every reward was 0 or 1. With 1e-12 it's 0.201, and with 1e-20 it's **7729**, and the third option gets 58/60. With 1e-9, it's right to three places.
- With a million rounds and `fade(0.99)` after every 1,000, 1e-15 gives **1.799**, and that option gets the 58/60.
- Options that are tried all the time go wrong too, with the default optimism. Take bug 2's program above, with a regularization of 1e-22 and `x` for `x * 1e12`. `estimates([0.5], options)` should expect **0.200, 0.308 and 0.400**, by a weighted least-squares line through each option's own rewards. It expects **0.177, 0.292 and 0.661**. With 1e-20, the error stayed below 0.00001.

### For the owner to decide
Each of these is how the package is meant to work, or follows from it. I tried them, and they could hurt a user.
- **Each restore of one save repeats the same draws,** even after `skip_to`, and nothing gives a restored bandit a new seed. So workers that start from one save don't explore as their logs say, though README.md lets their logs be scored together. In 5,000 restores of 20 decisions each, an option that was always logged at 1/40 was never chosen. In 1,000 restores of 100, always choosing it scored **0.208 ± 0.009**, with 1,000 effective decisions, where the truth is 0.5.
- **A score can be far off while `effective_decisions` is large,** which is the sign that README.md says to check. I logged 10,000 decisions among 1,000 options, with default settings. A policy took the bandit's favorite in half of the situations, and the next best in the rest, where the log gave it 1/20,000. In 8 of 10 seeds it scored **0.29 or 0.30 ± 0.005**, with over 4,600 effective decisions, where the truth is 0.60. `normalized_mean` was right in those.
- **Waiting for clicks for longer than the half-life ruins the choices,** and README.md's advice on each doesn't mention the other. I used the ticket's case 6, the README's `on_timer`, and a `fade(0.9)` after every 1,000 decisions, for a half-life of 6,600. With the timer at every 100 decisions, it chose the best option 92% of the time. At 10,000 that was 39% to 47%, and at 50,000 it was **15%**, which is worse than chance. With a `keep` of 0.99 or 1, it was 96% for all three.
- **`remove_before` takes time in proportion to what it keeps.** Its comment says so, but README.md doesn't, and it tells how to keep the last n decisions. Doing that after each decision took 1.6 ms for the last 100,000, which would be 27 minutes for a million decisions, and 40 ms for the last million.
- **With n one-hot options, each logged decision takes 8n² bytes.** README.md suggests `one_hot`, and gives the log's memory only for four options. With 100 options, 5,000 decisions took 450 MB, and with 1,000 options, **200 decisions took 1.7 GB**.

### What else I tried
- 1,200 random runs against a separate model in 700-digit arithmetic. They mixed rewards up to ±1e200, fades as hard as 1e-300, late rewards, misses, and regularizations from 1e-6 to 1e100. All agreed, to within 10⁻⁹ of the largest faded reward, the estimate or 1, whichever is larger.
- Saves in both formats, written by builds of four earlier commits, from db270a6 to 45df080. Today's code read them, and went on to exactly the save that the older build did. Optimized and development builds agreed too.
- Twenty bandits and their removed decisions, inside a caller's own saved type, read back exactly in both formats. They had skips, fades, -0.0 and subnormal features.
- After ten million calls of `fade(0.0)`, an old decision's freshness was still 0, and the bandit still saved and learned.
- Draws matched their probabilities with 9 × 10¹⁸ tickets, and so did the first choices of 100,000 neighboring seeds.
- Retired options, features that fall to 0, and 400 overlapping features with tiny values didn't slow the calls over time, with or without fades.
