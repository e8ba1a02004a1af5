import ./tests/shared/helpers { chances }

expect Lottery.of([2, 0, 6]).map(chances) == "1/4 0/1 3/4"
expect chances(Lottery.even(3)) == "1/3 1/3 1/3"

test "counts that aren't probabilities are refused" {
  expect Lottery.of([]) is none
  expect Lottery.of([0, 0]) is none
  expect Lottery.of([2, -1]) is none
  expect Lottery.of([Int.max_value(), 1]) is none
}

test "the favored options share what exploration leaves" {
  tenth = Probability(1, 10)
  expect Lottery.favoring([false, true, false], tenth).map(chances) == "1/30 14/15 1/30"
  expect Lottery.favoring([true, true, false], tenth).map(chances) == "29/60 29/60 1/30"
  expect Lottery.favoring([true], tenth).map(chances) == "1/1"
  expect Lottery.favoring([false, true], Probability(0, 1)).map(chances) == "0/1 1/1"
  expect Lottery.favoring([false, true], Probability(1, 1)).map(chances) == "1/2 1/2"
}

expect Lottery.favoring([true, false], Probability(1, Int.max_value())) is none

type Counts = List<u8> where it.size <= 32

test "each option wins on as many tickets as it holds" (counts: Counts) {
  lottery = Lottery.of(counts.map(count => Int(count))) else return
  var wins = List.filled(counts.size, 0)
  for ticket in 0..lottery.total { wins[lottery.holder(ticket)] += 1 }
  expect wins == lottery.tickets
}

test "draws come up as often as their probabilities say" {
  lottery = Lottery.of([1, 0, 7, 2]) else panic("these are valid")
  var rng = random.new(1), wins = [0; 4]
  for _ in 0..20_000 { wins[lottery.draw(edit rng)] += 1 }

  // 260 is four standard deviations of the count that varies most.
  for at, count in lottery.tickets { expect (wins[at] - 2000 * count).abs() < 260 }
  expect wins[1] == 0
}

// A draw that used only some of the tickets, or too few bits, would miss here.
test "draws reach all of a large lottery" {
  tenth = each(101, 1 << 20, 1 << 40, Int.max_value() / 10)
  lottery = Lottery.of([tenth, 7 * tenth, 0, 2 * tenth]) else panic("these are valid")
  var rng = random.new(2), wins = [0; 4]
  for _ in 0..20_000 { wins[lottery.draw(edit rng)] += 1 }

  for at, expected in [2000, 14_000, 0, 4000] { expect (wins[at] - expected).abs() < 260 }
  expect wins[2] == 0
}
