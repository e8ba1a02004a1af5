import math
import random
import ./plain { Sample }
import ./tests/shared/helpers { chances, small }
import ./tests/shared/offers { option, pair }

expect one_hot(1, 3) == [0.0, 1.0, 0.0]

test "options that tie share the favorite's probability" {
  expect chances(Bandit(small, 1).lottery([0.5], pair)) == "1/2 1/2"
}

test "with nothing learned, the option that's least certain is favored" {
  options = [option("near", [1.0, 0.0]), option("far", [0.0, -3.0]), option("zero", [0.0, 0.0])]
  expect chances(Bandit(small, 1).lottery([0.5], options)) == "1/60 29/30 1/60"
  expect chances(Bandit(Settings { ..small, optimism: 0.0 }, 1).lottery([0.5], options))
    == "1/3 1/3 1/3"
}

test "a choice is logged with every option's probability" {
  var bandit = Bandit(small, 1)
  options = [option("near", [1.0, 0.0]), option("far", [0.0, 3.0])]
  choice = bandit.choose([0.5], options)
  expect choice == Choice { id: 0, name: "far", position: 1, probability: Probability(39, 40) }

  entry = bandit.log[0]
  expect entry.situation == [0.5] and entry.options == options and entry.option().name == "far"
  expect chances(entry.lottery) == "1/40 39/40"
  expect bandit.choose([0.5], options[..1])
    == Choice { id: 1, name: "near", position: 0, probability: Probability(1, 1) }
}

fn positions(seed: Int, exploration: Probability, count: Size) -> List<Int> {
  var bandit = Bandit(Settings { ..small, exploration }, seed)
  options = [option("near", [1.0, 0.0]), option("far", [0.0, 3.0])]
  List.filled_by(count, _ => bandit.choose([0.5], options).position)
}

test "it explores as often as its settings say" {
  // The other option's probability is 1/10, and 76 is four standard deviations.
  expect (positions(1, Probability(1, 5), 4000).count(at => at == 0) - 400).abs() < 76
  expect not positions(1, Probability(0, 1), 200).has(0)
}

test "each of many options is chosen as often as the log says" {
  var bandit = Bandit(Settings { ..small, exploration: Probability(499, 1000) }, 1)
  options = List.filled_by(12, at => option("{at}", [F64(at % 4), 0.0]))
  var wins = [0; 12]
  for _ in 0..6000 { wins[bandit.choose([0.5], options).position] += 1 }

  // Three options tie for best. Each count may be off by four standard deviations.
  lottery = bandit.log[0].lottery
  expect lottery.total == 36_000 and bandit.log.all(entry => entry.lottery == lottery)
  for at, count in wins {
    chance = lottery.probability(at).to_float()
    expect F64(count).is_near(6000.0 * chance, 4.0 * (6000.0 * chance * (1.0 - chance)).sqrt())
  }
}

test "the seed decides the choices" {
  always = Probability(1, 1)
  expect positions(1, always, 64) == positions(1, always, 64)
  expect positions(1, always, 64) != positions(each(2, -1, 1 + (1 << 32)), always, 64)
}

test "a decision is learned from once" {
  var bandit = Bandit(small, 1)
  choice = bandit.choose([0.5], pair)
  bandit.report(choice.id, 2.0)
  expect bandit.decision(choice.id)?.reward == 2.0 and bandit.rewards_learned() == 1

  before = bandit
  expect bandit.report(choice.id, each(2.0, 9.0)) fails :already_reported
  expect bandit.report(each(-1, 1, Int.min_value(), Int.max_value()), 1.0) fails :unknown_decision
  expect bandit.model == before.model and bandit.log == before.log
}

test "a refused reward can be corrected" {
  var bandit = Bandit(small, 1)
  first = bandit.choose([0.5], pair[..1])
  second = bandit.choose([0.5], pair[..1])
  bandit.report(first.id, F64.max_value())
  expect bandit.report(second.id, each(F64.nan(), F64.infinity())) fails :not_finite
  expect bandit.report(second.id, -F64.max_value()) fails :overflow
  bandit.report(second.id, 1.0)
}

test "removing old decisions keeps what was learned, and never reuses their ids" {
  var bandit = Bandit(small, 1)
  for _ in 0..3 { _ = bandit.choose([0.5], pair) }
  bandit.report(0, 1.0)
  estimates = bandit.estimates([0.5], pair)

  expect bandit.remove_before(Int.min_value()).is_empty()
  expect bandit.remove_before(2).map(entry => (entry.id, entry.reward)) == [(0, 1.0), (1, none)]
  expect bandit.report(each(0, 1), 1.0) fails :removed
  expect bandit.decision(1) is none and bandit.estimates([0.5], pair) == estimates

  bandit.report(2, 1.0)
  expect bandit.remove_before(Int.max_value()).size == 1
  expect bandit.choose([0.5], pair).id == 3 and bandit.rewards_learned() == 2
}

// Neither option is better on average, so only the situation can tell them apart.
test "it learns which option suits which situation" {
  var bandit = Bandit(small, each(1, 2, 3)), world = random.new(99)
  for _ in 0..500 {
    x = 2.0 * world.float() - 1.0
    choice = bandit.choose([x], pair)
    bandit.report(choice.id, (if choice.name == "a" { x } else { -x }) + 0.3 * world.normal())
  }

  expect chances(bandit.lottery([0.4], pair)) == "39/40 1/40"
  expect chances(bandit.lottery([-0.4], pair)) == "1/40 39/40"
}

// Few values are used, so that steps often name the same decision.
type Few = Int where -2 <= it <= 7

type Step =
  | choose(situation: Few, eligible: (Bool, Bool, Bool))
  | report(id: Few, reward: Few)
  | report_misses(before: Few)
  | remove_before(Few)
  | skip_to(Few)
  | fade(Few)

type Steps = List<Step> where it.size <= 40

fn offered(eligible: (Bool, Bool, Bool)) -> List<Option> {
  var options = List<Option>()
  if eligible.0 { options.push(option("a", [1.0, 0.0])) }
  if eligible.1 { options.push(option("b", [-0.5, 2.0])) }
  if eligible.2 { options.push(option("c", [0.25, 0.75])) }
  options
}

test "it follows a plain model through any calls" (steps: Steps, seed: Int, has_range: Bool) {
  reward_range = if has_range { some(RewardRange { lowest: -1.0, highest: 3.0 }) } else { none }
  var bandit = Bandit(Settings { ..small, regularization: 2.0, optimism: 1.5, reward_range }, seed)
  var waiting = Map<Int, Sample>(), samples = List<Sample>()
  var freshness = Map<Int, F64>(), logged = List<Int>(), next_id = 0, removed = 0
  for step in steps {
    match step {
      :choose(x, eligible) => {
        situation: List<F64> = [F64(x)]
        options = offered(eligible)
        if options.is_empty() {
          expect bandit.choose(situation, options) fails :no_options
          continue
        }

        choice = bandit.choose(situation, options)
        expect choice.id == next_id
        logged.push(next_id)
        freshness[next_id] = 1.0
        next_id += 1
        picked = options.first_where(offer => offer.name == choice.name) else panic("not eligible")
        waiting[choice.id] = Sample { situation, option: picked.features, reward: 0.0 }
        expect_best_is_favored(bandit.decision(choice.id) else panic("not logged"), samples)
      }
      :report(id, reward) if waiting.has(id) and has_range and not (-1 <= reward <= 3) => {
        expect bandit.report(id, F64(reward)) fails :out_of_range
      }
      :report(id, reward) => if waiting.swap_remove(id) is some(sample) {
        bandit.report(id, F64(reward))
        samples.push(Sample { ..sample, reward: F64(reward), freshness: freshness[id] })
      } else {
        reason: ReportError = if logged.has(id) {
          :already_reported
        } else if 0 <= id < removed {
          :removed
        } else {
          :unknown_decision
        }

        expect refusal(edit bandit, id) == reason
      }
      :report_misses(before) => {
        missed = waiting.keys().filter(id => id < before)
        expect bandit.report_misses(before) == missed.size
        for id in missed {
          samples.push(Sample { ..waiting[id], reward: 0.0, freshness: freshness[id] })
        }

        waiting.retain((id, _) => id >= before)
      }
      :remove_before(id) => {
        expect bandit.remove_before(id).map(entry => entry.id) == logged.filter(other => other < id)
        logged.retain(other => other >= id)
        waiting.retain((other, _) => other >= id)
        removed = max(removed, min(id, next_id))
      }
      :skip_to(id) => if id < next_id {
        expect bandit.skip_to(id) fails :backward
      } else {
        bandit.skip_to(id)
        next_id = id
      }
      :fade(fifths) => if 0 <= fifths <= 5 {
        keep = F64(fifths) / 5.0
        bandit.fade(keep)
        for id in freshness.keys() { freshness[id] *= keep }
        for edit sample in samples { sample.freshness *= keep }
      } else {
        expect bandit.fade(F64(fifths) / 5.0) fails :bad_keep
      }
    }

    expect bandit.rewards_learned() == samples.size and bandit.next_id == next_id
    for id in -1..=next_id {
      expect bandit.decision(id)?.id == logged.first_where(own => own == id)
      if logged.has(id) {
        expect bandit.freshness(id) is some(found) and found.is_near(freshness[id], 1e-14 * found)
      } else {
        expect bandit.freshness(id) is none
      }
    }

    expect bandit.fresh_rewards().is_near(math.sum_of(samples, sample => sample.freshness), 1e-13)
  }

  for at, estimate in bandit.estimates([1.5], pair) {
    (expected, uncertainty) = plain.estimate(samples, 2.0, [1.5], pair[at].features)
    expect (estimate.expected - expected).abs() + (estimate.uncertainty - uncertainty).abs() < 1e-9
  }
}

fn refusal(edit bandit: Bandit, id: Int) -> ReportError? {
  bandit.report(id, 1.0) catch e { return e }
  none
}

fn expect_best_is_favored(entry: Decision, samples: [Sample]) {
  fits = entry.options.map(offer => plain.estimate(samples, 2.0, entry.situation, offer.features))
  hopes = fits.map(((expected, uncertainty)) => expected + 1.5 * uncertainty)
  is_best = fits.map(((expected, uncertainty)) => hopes.all(other => {
    other - (expected + 1.5 * uncertainty) <= 1e-12 * (expected.abs() + 1.5 * uncertainty)
  }))

  tied = is_best.count(flag => flag)
  for at, flag in is_best {
    bonus = if flag { 19 * hopes.size } else { 0 }
    expect entry.lottery.probability(at) == Probability(tied + bonus, 20 * hopes.size * tied)
  }
}
