expect Probability(5, 100) == Probability(1, 20)
expect "{Probability(6, 8)} {Probability(0, 7)} {Probability(7, 7)}" == "3/4 0/1 1/1"
expect Probability(3, 4).to_float() == 0.75
expect Probability.read("5/100") == Probability(1, 20)

test "text that isn't a fraction from 0 to 1 is refused" {
  text = each("", "1", "0.5", "1/", "/2", "3/2", "-1/2", "-1/-2", "0/0", "1/2/3")
  expect Probability.read(text) is none
}

test "a probability reads back from its text" (part: u32, rest: u32) {
  probability = Probability(part, Int(part) + rest + 1)
  expect Probability.read("{probability}") == probability
}

test "a probability is in lowest terms, however it's spelled" (part: u16, rest: u16, factor: u32) {
  whole = Int(part) + rest + 1
  probability = Probability(Int(part) * (Int(factor) + 1), whole * (Int(factor) + 1))
  expect probability == Probability(part, whole)
  expect probability.numerator.gcd(probability.denominator) == 1
}
