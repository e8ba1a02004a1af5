// The claims about the model's root and about freshness are `tested claim`s, and a test might pass
// just because tests check those. This shows that a built program's readers check them too, in both
// formats.
import bandit { Bandit, Settings }
import bytes
import json
import ../tests/shared/offers { only }

data Misread { format: Text, item: F64 }

// Puts `item` in place of `original` in each kind of save.
fn check_edit(player: Bandit, original: F64, item: F64, is_sound: Bool) {
  as_json = json.encode(player).replace(json.encode(original), json.encode(item))
  if (json.try_decode<Bandit>(as_json) is not none) != is_sound {
    fail Misread { format: "JSON", item }
  }

  as_bytes = bytes.encode(player).replace(original.bits().le_bytes(), item.bits().le_bytes())
  if (bytes.try_decode<Bandit>(as_bytes) is not none) != is_sound {
    fail Misread { format: "bytes", item }
  }
}

fn main() {
  // The root is one item of 1/32, and no other number in the save is the same.
  fresh = Bandit(Settings { situation_size: 0, option_size: 0, regularization: 1024.0 }, seed: 1)
  root = 0.03125
  for item in [0.015625, F64.nan(), F64.infinity(), -F64.infinity(), F64.max_value()] {
    check_edit(fresh, root, item, is_sound: item.abs() < root)
  }

  // The fades' product is 0.875 when the decision is made, and then 0.65625. A product of 0.9 would
  // give the decision a freshness above 1.
  var faded = fresh
  faded.fade(0.875)
  _ = faded.choose([], [only])
  faded.fade(0.75)
  for item in [0.625, 0.9, 1.5, -0.625, F64.nan()] {
    check_edit(faded, 0.65625, item, is_sound: item == 0.625)
  }
}
