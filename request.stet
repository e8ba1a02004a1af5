// What a caller asks the bandit to choose from, and the reasons that it can be refused.

// An option that's eligible for one decision. Only its features are learned from. Its name is how
// the caller, and a policy that's being scored, refer to it.
pub data Option { name: Text, features: List<F64> }

// An F64 has about 16 digits. Once a term of the model is 10^14 times the square root of the
// regularization, rounding can swamp the fit for good. This leaves two digits to spare.
const max_scale = 1e12

pub type RequestError =
  | no_options
  | repeated_name(Text)
  | wrong_situation_size(expected: Int, found: Int)
  | wrong_option_size(name: Text, expected: Int, found: Int)
  | not_finite
  | too_large
  | overflow
  | too_many_tickets

pub RequestError is Shown {
  fn text(self) -> Text {
    match self {
      :no_options => "there's no option to choose from"
      :repeated_name(name) => "two options are named {name}"
      :wrong_situation_size(expected, found) =>
        "the situation has {found.with_noun("feature", "features")}, and needs {expected}"
      :wrong_option_size(name, expected, found) =>
        "option {name} has {found.with_noun("feature", "features")}, and needs {expected}"
      :not_finite => "a feature is NaN or infinite"
      :too_large =>
        "a feature, or a situation's times an option's, is over 1e12 times the square root of the "
          + "regularization, so scale the features down"
      :overflow => "an estimate is too large for an F64"
      :too_many_tickets => "the probabilities don't fit in Ints, so use a simpler exploration"
    }
  }
}

// Fails if a feature isn't finite, or is too large to fit accurately.
internal fn check_scale(situation: [F64], options: [Option], regularization: F64) {
  limit = max_scale * regularization.sqrt() / magnitude(situation)
  for option in options {
    if magnitude(option.features) > limit { fail RequestError.too_large }
  }
}

// The size of the largest feature, counting the constant 1 that the model adds.
fn magnitude(features: [F64]) -> F64 {
  var largest = 1.0
  for feature in features {
    if not feature.is_finite() { fail RequestError.not_finite }
    if feature.abs() > largest { largest = feature.abs() }
  }

  largest
}

internal fn repeated_name(options: [Option]) -> Str? {
  var seen = Set<Str>()
  for option in options {
    if seen.has(option.name) { return option.name }
    seen.add(option.name)
  }

  none
}
