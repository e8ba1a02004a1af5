// What a caller asks the bandit to choose from, and the reasons that it can be refused.

// An option that's eligible for one decision. Only its features are learned from. Its name is how
// the caller, and a policy that's being scored, refer to it.
pub data Option { name: Text, features: List<F64> }

// Rounding in the fit grows with a term's size over the square root of the regularization. The
// model's constant needs no limit, since the regularization on the other terms tells it from them.
const max_scale = 1e4

pub type RequestError =
  | no_options
  | repeated_name(Text)
  | wrong_situation_size(expected: Int, found: Int)
  | wrong_option_size(name: Text, expected: Int, found: Int)
  | not_finite
  | too_large
  | overflow
  | too_many_tickets

pub RequestError is Shown {
  fn text(self) -> Text {
    match self {
      :no_options => "there's no option to choose from"
      :repeated_name(name) => "two options are named {name}"
      :wrong_situation_size(expected, found) =>
        "the situation has {found.with_noun("feature", "features")}, and needs {expected}"
      :wrong_option_size(name, expected, found) =>
        "option {name} has {found.with_noun("feature", "features")}, and needs {expected}"
      :not_finite => "a feature is NaN or infinite"
      :too_large =>
        "a feature, or a situation's times an option's, is over 1e4 times the square root of the "
          + "regularization, so scale the features down or raise the regularization"
      :overflow => "an estimate is too large for an F64, or the next id for an Int"
      :too_many_tickets => "the probabilities don't fit in Ints, so use a simpler exploration"
    }
  }
}

internal spec fn is_valid(
  situation: [F64],
  options: [Option],
  situation_size: Int,
  option_size: Int,
  regularization: F64,
) -> Bool {
  options.size > 0
    and have_own_names(options)
    and situation.size == situation_size
    and (every option in options { option.features.size == option_size })
    and are_finite(situation, options)
    and are_in_scale(situation, options, regularization)
}

internal spec fn are_finite(situation: [F64], options: [Option]) -> Bool {
  (every x in situation { x.is_finite() }) and every option in options {
    every y in option.features { y.is_finite() }
  }
}

// Whether no feature, and no product of a situation's and an option's, is over the README's limit.
spec fn are_in_scale(situation: [F64], options: [Option], regularization: F64) -> Bool {
  every option in options {
    (x, y) = (largest_of(situation), largest_of(option.features))
    limit = 1e4 * regularization.sqrt()
    not (x > limit) and not (y > limit) and not (x * y > limit)
  }
}

spec fn largest_of(features: [F64]) -> F64 {
  last = features.last() else return 0.0
  before = largest_of(features[..features.size - 1])
  if last.abs() > before { last.abs() } else { before }
}

spec fn have_own_names(options: [Option]) -> Bool {
  every i in 0..options.size {
    every j in 0..i { options[i].name != options[j].name }
  }
}

// Fails with the first fault that it finds.
internal fn check(
  situation: [F64],
  options: [Option],
  situation_size: Int,
  option_size: Int,
  regularization: F64,
) {
  claim succeeds == is_valid(situation, options, situation_size, option_size, regularization)
  claim never fails :overflow
  claim never fails :too_many_tickets

  if situation.size != situation_size {
    fail RequestError.wrong_situation_size(situation_size, situation.size)
  }

  if options.is_empty() { fail RequestError.no_options }
  if options.first_where(option => option.features.size != option_size) is some(odd) {
    fail RequestError.wrong_option_size(odd.name, option_size, odd.features.size)
  }

  if repeated_name(options) is some(name) { fail RequestError.repeated_name(name) }
  check_scale(situation, options, regularization)
}

// Fails if a feature isn't finite, or is too large to fit accurately.
fn check_scale(situation: [F64], options: [Option], regularization: F64) {
  claim succeeds
    == (are_finite(situation, options) and are_in_scale(situation, options, regularization))
  claim succeeds or fails :not_finite or fails :too_large

  limit = max_scale * regularization.sqrt()
  x = magnitude(situation)
  for option in options {
    y = magnitude(option.features)
    if x > limit or y > limit or x * y > limit { fail RequestError.too_large }
  }
}

// The size of the largest feature, or 0 if there are none.
fn magnitude(features: [F64]) -> F64 {
  claim if features.all(feature => feature.is_finite()) {
    succeeds and identical(result, largest_of(features))
  } else {
    fails :not_finite
  }

  var largest = 0.0
  for feature in features {
    if not feature.is_finite() { fail RequestError.not_finite }
    if feature.abs() > largest { largest = feature.abs() }
  }

  largest
}

internal fn repeated_name(options: [Option]) -> Str? {
  claim (result is none) == have_own_names(options)

  var seen = Set<Str>()
  for at, option in options {
    invariant every name in seen {
      any j in 0..at { options[j].name == name }
    }

    if seen.has(option.name) { return option.name }
    seen.add(option.name)
  }

  none
}
