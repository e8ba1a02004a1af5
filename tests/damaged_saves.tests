// Checks that a save which breaks the rules is refused, and that one at their very edge is safe.
import bandit { Bandit, Decision }
import json
import ./shared/damage { reads_when_edited }
import ./shared/offers { pair }
import ./shared/samples { faded_twice, play_large, played, record, skipped_once, with_range }

const non_numbers: List<Text> = [`"NaN"`, `"Infinity"`, `"-Infinity"`]

// Puts other text in place of the number that starts at `start`.
fn with_number(saved: Str, start: Int, number: Str) -> Text {
  size = saved[start..].find_in(ascii_set(",]}")) else panic("a number is inside something")
  "{saved[..start]}{number}{saved[start + size..]}"
}

test "a record that breaks the log's rules is refused" {
  (sound, broken) = each(
    (`"total":40`, `"total":41`),
    ("[0,40]", "[-1,41]"),
    ("[0,40]", "[0,39,1]"),
    (`"chosen":1`, `"chosen":0`),
    (`"chosen":1`, `"chosen":2`),
    (`"name":"b"`, `"name":"a"`),
  )

  expect json.try_decode<Decision>(record.replace(sound, broken)) is none
}

test "a record with a NaN or an infinity is refused" {
  (sound, pattern) = each(("[0.5]", "[?]"), ("[1]", "[?]"), ("[2]", "[?]"), ("2.5", "?"))
  expect json.try_decode<Decision>(record.replace(sound, pattern.replace("?", "3"))) is not none

  odd = non_numbers[each(0..non_numbers.size)]
  expect json.try_decode<F64>(odd) is some(number) and not number.is_finite()
  expect json.try_decode<Decision>(record.replace(sound, pattern.replace("?", odd))) is none
}

test "a saved bandit that breaks its rules is refused" {
  saved = json.encode(played(3))
  (sound, broken) = each(
    (`"reward":`, `"ignored":`),  // These decisions could then be learned from again.
    (`"next_id":3`, `"next_id":2`),
    (`"regularization":1`, `"regularization":0`),
    (`"exploration":"1/20"`, `"exploration":"21/20"`),
    (`"option_size":2`, `"option_size":3`),
    (`"root":[[`, `"root":[[0,`),
  )

  expect saved.contains(sound)
  expect json.try_decode<Bandit>(saved.replace(sound, broken)) is none
}

test "a saved bandit with a NaN or an infinity in place of any of its numbers is refused" {
  saved = json.encode(played(3))
  odd = non_numbers[each(0..non_numbers.size)]
  var tried = 0
  for at in 1..saved.size {
    if ":[,".has(saved[at - 1]) and (saved[at].is_digit() or saved[at] == '-') {
      expect json.try_decode<Bandit>(with_number(saved, at, odd)) is none
      tried += 1
    }
  }

  // The weights, the root, the situations, the options' features and the rewards are among them.
  expect tried > 6 + 21 + 3 + 12 + 2
}

test "a saved bandit whose root could overflow is refused" {
  saved = json.encode(played(3))
  start = (saved.find_bytes(`"root":[[`) else panic("it has a root")) + `"root":[[`.size
  expect json.try_decode<Bandit>(with_number(saved, start, "0.5")) is not none
  expect json.try_decode<Bandit>(with_number(saved, start, "1.7e308")) is none
}

test "a save whose extra digits are damaged is refused" {
  var player = played(0)
  play_large(edit player, 200)
  saved = json.encode(player)
  start = (saved.find_bytes(`"lows":[[`) else panic("it has lows")) + `"lows":[[`.size
  expect json.try_decode<Bandit>(with_number(saved, start, "0")) is not none
  for damage in non_numbers + ["1.7e308", "0,0", "0],[0"] {
    expect json.try_decode<Bandit>(with_number(saved, start, damage)) is none
  }
}

test "a save is refused if its range is invalid, or its log has a reward outside it" {
  // With no reward in the log, only the range itself can be at fault.
  (has_reward, sound, broken) = each(
    (false, 0.25, 0.875),
    (false, 0.25, -F64.infinity()),
    (false, 0.25, F64.nan()),
    (false, 0.75, F64.infinity()),
    (false, 0.75, F64.nan()),
    (true, 0.625, 2.0),
    (true, 0.625, 0.125),
    (true, 0.75, 0.5),
  )

  var player = with_range(0.25, 0.75)
  if has_reward { player.report(0, 0.625) }
  expect reads_when_edited(player, sound, sound + 0.01) == (true, true)
  expect reads_when_edited(player, sound, broken) == (false, false)
}

test "a save whose ids don't fit its skips is refused" {
  saved = json.encode(skipped_once())
  (sound, broken) = each(
    (`"id":1000`, `"id":0`),
    (`"id":1000`, `"id":1001`),
    (`"id":0`, `"id":-1`),
    (`"skipped_ids":999`, `"skipped_ids":998`),
    (`"skipped_ids":999`, `"skipped_ids":1000`),
    (`"skipped_ids":999`, `"skipped_ids":-9223372036854775808`),
    (`"next_id":1001`, `"next_id":-9223372036854775808`),
  )

  expect saved.contains(sound)
  expect json.try_decode<Bandit>(saved.replace(sound, broken)) is none
}

test "a saved bandit that runs out of ids refuses to choose, and still takes rewards" {
  last = Int.max_value() - 1
  saved = json.encode(played(0)).replace(`"next_id":0`, "\"next_id\":{last}")
  var player = json.decode<Bandit>(saved)
  expect player.choose([0.5], pair).id == last
  expect player.choose([0.5], pair) fails :overflow
  expect player.report(last, 1.0) succeeds
}

// In `faded_twice`, the products are 1/4 now, and 1/2 when decision 1000 was made and rewarded.
const kept = `"kept":{"fraction":0.5,"exponent":-1}`
const at_reward = `"kept_at_reward":{"fraction":0.5,"exponent":0}`
const at_choice = `"kept_at_choices":[{"fraction":0.5,"exponent":0}]`

test "a save whose freshness is NaN, negative or above 1 is refused" {
  saved = json.encode(faded_twice(true))
  part = each(kept, at_reward, at_choice)
  odd = each(`"NaN"`, `"Infinity"`, "1.5", "-0.5", "0")
  expect saved.contains(part)
  expect json.try_decode<Bandit>(saved.replace(part, part.replace("0.5", odd))) is none
}

test "a save whose fades don't fit its log or its rewards is refused" {
  saved = json.encode(faded_twice(true))
  one = `{"fraction":0.5,"exponent":1}`
  (sound, broken) = each(
    (kept, `"kept":{"fraction":0.5000000000000001,"exponent":0}`),
    (at_reward, `"kept_at_reward":{"fraction":0.99,"exponent":-2}`),
    (at_choice, `"kept_at_choices":[{"fraction":0.99,"exponent":-2}]`),
    (at_choice, "\"kept_at_choices\":[{one},{one},{one}]"),
    (`"rewards":1.5`, `"rewards":2.5`),
    (`"rewards":1.5`, `"rewards":-1`),
    (`"rewards":1.5`, `"rewards":"NaN"`),
    (`"fading":`, `"ignored":`),
  )

  expect saved.contains(sound)
  expect json.try_decode<Bandit>(saved.replace(sound, broken)) is none
}

test "a save in which a decision from before the first fade is fresher than 1 is refused" {
  saved = json.encode(faded_twice(false)).replace(`"exponent":`, `"exponent":5,"was":`)
  expect json.try_decode<Bandit>(saved.replace(`"exponent":5`, `"exponent":1`)) is not none
  expect json.try_decode<Bandit>(saved) is none
}

test "a saved bandit that can't count another fade refuses it, and still takes rewards" {
  last = "\"kept\":\{\"fraction\":0.5,\"exponent\":{Int.min_value()}}"
  saved = json.encode(faded_twice(false)).replace(kept, last)
  var player = json.decode<Bandit>(saved)
  expect player.fade(0.5) fails :overflow
  expect json.encode(player) == saved
  expect player.freshness(each(0, 1000)) == 0.0
  expect player.report(0, 1.0) succeeds
}
