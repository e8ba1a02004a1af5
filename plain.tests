// Ridge regression as a textbook gives it, for the tests to compare with. It keeps every sample,
// and solves the normal equations afresh for each question. It shares no code with model.stet.

pub data Sample { situation: List<F64>, option: List<F64>, reward: F64, freshness: F64 = 1.0 }

// Returns the expected reward and its uncertainty.
pub fn estimate(
  samples: [Sample],
  regularization: F64,
  situation: [F64],
  option: [F64],
) -> (F64, F64) {
  asked = terms(situation, option)
  size = asked.size
  var matrix = List.filled(size, List.filled(size, 0.0)), moments = List.filled(size, 0.0)
  for i in 0..size { matrix[i][i] = regularization }
  for sample in samples {
    xs = terms(sample.situation, sample.option)
    for i in 0..size {
      moments[i] += sample.freshness * sample.reward * xs[i]
      for j in 0..size { matrix[i][j] += sample.freshness * xs[i] * xs[j] }
    }
  }

  (dot(asked, solve(matrix, moments)), dot(asked, solve(matrix, asked)).sqrt())
}

fn terms(situation: [F64], option: [F64]) -> List<F64> {
  var all: List<F64> = [1.0]
  all.extend(situation)
  all.extend(option)
  for x in situation {
    for y in option { all.push(x * y) }
  }

  all
}

// Gauss-Jordan elimination. The matrix is positive definite, so it needs no pivoting.
fn solve(take matrix: List<List<F64>>, take right: List<F64>) -> List<F64> {
  for pivot in 0..right.size {
    for i in 0..right.size {
      if i == pivot { continue }
      ratio = matrix[i][pivot] / matrix[pivot][pivot]
      for j in 0..right.size { matrix[i][j] -= ratio * matrix[pivot][j] }
      right[i] -= ratio * right[pivot]
    }
  }

  List.filled_by(right.size, i => right[i] / matrix[i][i])
}

fn dot(xs: [F64], ys: [F64]) -> F64 {
  var total = 0.0
  for i, x in xs { total += x * ys[i] }
  total
}
