// The options that the tests and the scripts offer. It isn't a .tests file, since a script couldn't
// import one.
import bandit { Option, one_hot }

// For a bandit whose options have no features.
pub const only = Option { name: "a", features: [] }

pub const a = Option { name: "a", features: one_hot(0, 2) }
pub const b = Option { name: "b", features: one_hot(1, 2) }
pub const pair: List<Option> = [a, b]

// One-hot options named "0", "1" and so on.
pub fn numbered(size: Size) -> List<Option> {
  List.filled_by(size, at => Option { name: "{at}", features: one_hot(at, size) })
}

pub fn option(name: Str, features: [F64]) -> Option { Option { name, features: copy features } }
