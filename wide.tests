import math
import random

// Numbers from 1 to 2, and low parts that are just beyond their digits.
fn numbers(edit rng: random.Rng, size: Size) -> (List<F64>, List<F64>) {
  (List.filled_by(size, _ => 1.0 + rng.float()), List.filled_by(size, _ => 1e-16 * rng.float()))
}

type Few = Int where 0 <= it <= 20

test "a dot product keeps what's left when nearly all of it cancels" (seed: Int, size: Few) {
  var rng = random.new(seed)
  (xs, x_lows) = numbers(edit rng, size)
  (ys, y_lows) = numbers(edit rng, size)
  most = math.dot(xs, ys)
  found = dot(xs + [most], x_lows + [0.0], ys + [-1.0], y_lows + [0.0])
  exact = math.exact_dot(xs + xs + x_lows + [most], ys + y_lows + ys + [-1.0])
  expect found.is_near(exact, 1e-28)
}

test "dividing and rotating keep about 32 digits" (seed: Int, size: Few) {
  var rng = random.new(seed)
  (xs, x_lows) = numbers(edit rng, size)
  (ys, y_lows) = numbers(edit rng, size)
  (cosine, sine) = (1.0 - rng.float(), rng.float())

  var quotients = copy xs, quotient_lows = copy x_lows
  divide(edit quotients, edit quotient_lows, cosine)
  var us = copy xs, u_lows = copy x_lows, vs = copy ys, v_lows = copy y_lows
  rotate(edit us, edit u_lows, edit vs, edit v_lows, cosine, sine)

  for at in 0..size {
    expect_sum(xs[at], x_lows[at], [quotients[at], quotient_lows[at]], [cosine, cosine])
    before = [xs[at], x_lows[at], ys[at], y_lows[at]]
    expect_sum(us[at], u_lows[at], before, [cosine, cosine, -sine, -sine])
    expect_sum(vs[at], v_lows[at], before, [sine, sine, cosine, cosine])
  }
}

fn expect_sum(high: F64, low: F64, parts: [F64], factors: [F64]) {
  expect math.exact_dot(parts + [high, low], factors + [-1.0, -1.0]).abs() < 1e-30
  expect high + low == high
}
