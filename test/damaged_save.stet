// The claim about the model's root is a `tested claim`, and a test might pass just because tests
// check those. This shows that a built program's readers check it too, in both formats.
import bandit { Bandit, Settings }
import bytes
import json

data Misread { format: Text, item: F64 }

fn main() {
  // The root is one item of 1/32, and no other number in the save is the same.
  fresh = Bandit(Settings { situation_size: 0, option_size: 0, regularization: 1024.0 }, seed: 1)
  root = 0.03125

  for item in [0.015625, F64.nan(), F64.infinity(), -F64.infinity(), F64.max_value()] {
    is_sound = item.abs() < root
    as_json = json.encode(fresh).replace(json.encode(root), json.encode(item))
    if (json.try_decode<Bandit>(as_json) is not none) != is_sound {
      fail Misread { format: "JSON", item }
    }

    as_bytes = bytes.encode(fresh).replace(root.bits().le_bytes(), item.bits().le_bytes())
    if (bytes.try_decode<Bandit>(as_bytes) is not none) != is_sound {
      fail Misread { format: "bytes", item }
    }
  }
}
