// Damages a save, for the tests and for test/damaged_save.stet.
import bandit { Bandit }
import bytes
import json

// Whether the save still reads with one number replaced, as JSON and as bytes.
pub fn reads_when_edited(player: Bandit, from: F64, to: F64) -> (Bool, Bool) {
  as_json = json.encode(player).replace(json.encode(from), json.encode(to))
  as_bytes = bytes.encode(player).replace(from.bits().le_bytes(), to.bits().le_bytes())
  (json.try_decode<Bandit>(as_json) is not none, bytes.try_decode<Bandit>(as_bytes) is not none)
}
