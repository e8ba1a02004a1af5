// The claims about the model's root and about freshness are `tested claim`s, and a test might pass
// just because tests check those. This shows that a built program's readers check them too, in both
// formats.
import bandit { Bandit, Settings }
import ../tests/shared/damage { reads_when_edited }
import ../tests/shared/offers { only }

data Misread { item: F64, reads_as_json: Bool, reads_as_bytes: Bool }

// Puts `item` in place of `original` in each kind of save.
fn check_edit(player: Bandit, original: F64, item: F64, is_sound: Bool) {
  (reads_as_json, reads_as_bytes) = reads_when_edited(player, original, item)
  if reads_as_json != is_sound or reads_as_bytes != is_sound {
    fail Misread { item, reads_as_json, reads_as_bytes }
  }
}

fn main() {
  // The root is one item of 1/32, and no other number in the save is the same.
  fresh = Bandit(Settings { situation_size: 0, option_size: 0, regularization: 1024.0 }, seed: 1)
  root = 0.03125
  for item in [0.015625, F64.nan(), F64.infinity(), -F64.infinity(), F64.max_value()] {
    check_edit(fresh, root, item, is_sound: item.abs() < root)
  }

  // The fades' product is 0.875 when the decision is made, and then 0.65625. A product of 0.9 would
  // give the decision a freshness above 1.
  var faded = fresh
  faded.fade(0.875)
  _ = faded.choose([], [only])
  faded.fade(0.75)
  for item in [0.625, 0.9, 1.5, -0.625, F64.nan()] {
    check_edit(faded, 0.65625, item, is_sound: item == 0.625)
  }
}
