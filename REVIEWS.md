# Reviews

## 2027-01-07, at 5f6e902
Two bugs, both in the fit, and both with features that are large but accepted. With features near 1, I found none.

### Bugs
Both break rule 6 in NOTES.md, which says that the estimates are those of a regularized linear fit. README.md says that features work best from -1 to 1, but it accepts them up to 10¹², as the point where "rounding would soon spoil the fit". SPEC.md gives the size of a request as a feature. Neither bug gives any warning.

**1. With a feature in the millions or more, an option that hasn't been tried gets a wrong expected reward.**

```stet
var player = Bandit(Settings { situation_size: 1, option_size: 3, optimism: 0.0 }, 1)
options = List.filled_by(3, at => Option { name: "{at}", features: one_hot(at, 3) })
for i in 0..10 {
  choice = player.choose([F64(i % 7 + 1) * 1e8], [options[i % 2]])  // 100 to 700 MB
  player.report(choice.id, if i % 3 == 0 { 1.0 } else { 0.0 })
}
```
- Right: `estimates([4e8], options)` expects 0.403, 0.431 and **0.278**, by the normal equations in 120-digit arithmetic. So `lottery` should give 58/60 to the second option. The program agrees if 1e8 and 4e8 are changed to 1e3 and 4e3.
- Seen: 0.403, 0.431 and **1.360**, though every reward was 0 or 1. The third option gets the 58/60.
- With 1,000 rounds and 1e7 for 1e8, it expects -0.265 for 0.223. With 1e6, it's 0.198.
- Fading makes it worse. With the situation 1.8e9 + i, a time in seconds, 10,000 rounds and `fade(0.9)` after every 100, it expects **1265** for 0.222 at 1.8e9 + 10,000.
- With the default optimism, the option's huge uncertainty decides the choice, so the error shows only in `estimates`.

**2. With fades and a feature near the limit, the fit drifts off even for options that are tried all the time.**

```stet
var player = Bandit(Settings { situation_size: 1, option_size: 3 }, 3), world = random.new(103)
options = List.filled_by(3, at => Option { name: "{at}", features: one_hot(at, 3) })
for i in 0..3_000_000 {
  x = world.float()
  choice = player.choose([x * 1e12], options)
  clicked = world.chance(0.2 + 0.2 * F64(choice.position) * x)
  player.report(choice.id, if clicked { 1.0 } else { 0.0 })
  if i % 1000 == 999 {
    player.fade(0.99)
    _ = player.remove_before(player.next_id)
  }
}
```
- Right: `estimates([5e11], options)` expects **0.199, 0.313 and 0.399**, by a weighted least-squares line through each option's own rewards. The true rates are 0.2, 0.3 and 0.4.
- Seen: **0.164, 0.176 and 0.336**. The last has an uncertainty of 0.0034, so it's off by 18 times that.
- It was first off by over 0.02 after 615,000 decisions. The seeds 1 and 2, with worlds 101 and 102, went as far off as 0.15 and 0.04.
- With no fades the error stayed below 0.001, and with 1e11 for 1e12, below 0.002.

### For the owner to decide
README.md or NOTES.md names each of these gaps. I tried them, and they could hurt a user.
- **A late click looks like a repeat.** After `report_misses`, it fails with `:already_reported` and the 0 stays. A caller who takes that failure for a retry's success can't tell that clicks are being lost. After a restore, clicks since the save become misses too.
- **A `reward_range` that leaves out 0,** such as 1 to 5, makes `report_misses` fail whenever there's a miss. The README's `on_timer` would then never reach `remove_before`. One zero that overflows holds up all the others in the same way, but that took a reward of 1.7e308.
- **There's no `reward_range` by default.** After one reward of 1e9 among 0s and 1s, the worse option still had 39/40 of the chance 100,000 decisions later.
- **A restore without `skip_to`** learned a lost decision's click for a new decision, which had chosen another option.
- **A save has no checksum.** One changed digit turned an expected reward of 0.67 into 9.67, and it still read. So did 64% of the one-byte changes to a small binary save.
- **A log that's scored twice** got a standard error of 0.040, in place of 0.057.
- **`report_misses` looks through the whole log each time,** as the ticket allows. Keeping the log and calling it after every 100 decisions took 0.25 s for 100,000 decisions, and 29 s for a million.

### What else I tried
- 2,000 random runs of 150 calls, against a separate model in 120-digit arithmetic. They mixed choices, late rewards, misses, ranges, removals, skips past 2⁵³, fades from 0 to 1, both kinds of save, odd names and the four scores. All agreed, the estimates to about 10⁻¹⁴.
- Options with identical histories tied, with features up to 1e6. Near 1e9, rounding often split them after fades.
- Saves of a million decisions, of 100,000 options and of sizes 50 and 50 read back exactly, within 2 s. Every save that was cut short was refused, and no damaged one that read caused a panic.
- The README's examples build, run and release in a program that adds the package. A caller can't change the log, or build an invalid `Decision`, `Lottery` or `Probability`.
