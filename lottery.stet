// Exact probabilities for a list of options. Each option holds a whole number of tickets, and one
// ticket is drawn, so nothing is ever rounded.
import bytes { Bytes }
import json { Json }
import random
import ./probability { Probability }

pub type Lottery { pub readonly tickets: List<Int>, pub readonly total: Int }
  claim every count in @tickets { count >= 0 }
  // The probabilities sum to one.
  claim @total > 0 and @tickets.sum() == @total

pub Lottery is Json, Bytes

// Gives each option a chance in proportion to its tickets. Returns none if a count is negative, or
// if their total is 0 or doesn't fit in an Int.
pub fn Lottery.of(take tickets: List<Int>) -> Lottery? {
  claim (result is not none)
    == ((old tickets).all(count => count >= 0) and 0 < (old tickets).sum() <= Int.max_value())
  claim if result is some(lottery) { lottery.tickets == old tickets }

  if tickets.any(count => count < 0) { return none }
  var total = 0
  for count in tickets { total = try total.checked_add(count) }

  if total == 0 { return none }
  Lottery { tickets, total }
}

// Gives each of `size` options the same chance.
pub fn Lottery.even(size: Size) -> Lottery {
  require size > 0
  claim result.total == size and result.tickets.size == size
  claim every count in result.tickets { count == 1 }

  Lottery { tickets: List.filled(size, 1), total: size }
}

// Shares `exploration` evenly among all the options, and the rest evenly among the favored ones.
// Returns none if the common denominator doesn't fit in an Int.
internal fn Lottery.favoring(is_favored: [Bool], exploration: Probability) -> Lottery? {
  proved require is_favored.has(true)
  spec size = is_favored.size
  spec favored = is_favored.count(flag => flag)

  claim (result is none) == (exploration.denominator * size * favored > Int.max_value())
  claim if result is some(lottery) { lottery.is_shared_out(is_favored, exploration) }

  // Exploration leaves no option without a chance, however the counts divide.
  claim if result is some(lottery) and exploration.numerator > 0 {
    every count in lottery.tickets { count > 0 }
  }

  favorites = is_favored.count(flag => flag)
  total = try (try exploration.denominator.checked_mul(is_favored.size)).checked_mul(favorites)
  base = exploration.numerator * favorites
  bonus = (exploration.denominator - exploration.numerator) * is_favored.size
  var tickets = List<Int>()
  for at, flag in is_favored {
    invariant tickets.sum() == base * at + bonus * is_favored[..at].count(each => each)

    tickets.push(if flag { base + bonus } else { base })
  }

  Lottery { tickets, total }
}

// Whether each option's probability is exploration / size, plus (1 - exploration) / favored if it's
// one of the favored ones.
internal spec fn Lottery.is_shared_out(self, is_favored: [Bool], exploration: Probability) -> Bool {
  size = is_favored.size
  favored = is_favored.count(flag => flag)
  rest = exploration.denominator - exploration.numerator
  @tickets.size == size
    and @total == exploration.denominator * size * favored
    and every at, count in @tickets {
      count == exploration.numerator * favored + if is_favored[at] { rest * size } else { 0 }
    }
}

// Returns the probability of the option at this position.
pub fn Lottery.probability(self, at: Int) -> Probability {
  require 0 <= at < @tickets.size
  claim result.numerator * @total == @tickets[at] * result.denominator

  Probability(@tickets[at], @total)
}

// Draws one ticket, and returns the position of the option that holds it.
internal fn Lottery.draw(self, edit rng: random.Rng) -> Int {
  claim 0 <= result < @tickets.size and @tickets[result] > 0

  // One ticket is drawn from all of them, and its holder wins.
  claim random.Rng.below.calls.size == 1
  claim last random.Rng.below(_, size) returned ticket and size == @total and @holds(result, ticket)

  // The ticket comes from the caller's generator, which moves on, so the next one isn't the same.
  claim before random.Rng.below(source, _) { identical(source, old rng) }
  claim every random.Rng.below(source, _) returned _ { identical(source, rng) }

  @holder(rng.below(@total))
}

// The tickets are numbered from 0, through each option in turn. So each option holds exactly as
// many of the numbers below the total as it has tickets.
spec fn Lottery.holds(self, at: Int, ticket: Int) -> Bool {
  0 <= at < @tickets.size and 0 <= ticket - @tickets[..at].sum() < @tickets[at]
}

fn Lottery.holder(self, ticket: Int) -> Int {
  require 0 <= ticket < @total
  claim @holds(result, ticket)

  var at = 0, left = ticket
  while left >= @tickets[at] {
    // The ticket isn't held by an earlier option, and `left` counts from this option's first.
    invariant 0 <= at < @tickets.size and left >= 0 and left == ticket - @tickets[..at].sum()
    decreases @tickets.size - at

    left -= @tickets[at]
    at += 1
  }

  at
}
