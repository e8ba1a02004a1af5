import bandit { Bandit, Decision, Settings }
import json
import random
import ./shared/helpers { read_back }
import ./shared/offers { pair }

// Every third decision is left waiting for its reward.
fn play(edit player: Bandit, rounds: Size) {
  var world = random.new(player.next_id)
  for _ in 0..rounds {
    choice = player.choose([world.normal()], pair)
    if choice.id % 3 != 2 { player.report(choice.id, world.normal()) }
  }
}

fn played(rounds: Size) -> Bandit {
  var player = Bandit(Settings { situation_size: 1, option_size: 2 }, 1)
  play(edit player, rounds)
  player
}

test "a bandit that's read back goes on as the original does" {
  var original = played(12)
  _ = original.remove_before(3)
  var restored = read_back(original)

  expect restored.report(4, 1.0) fails :already_reported
  expect restored.report(2, 1.0) fails :removed
  original.report(5, 1.0)
  restored.report(5, 1.0)
  play(edit original, 50)
  play(edit restored, 50)
  expect json.encode(restored) == json.encode(original)
}

const record = `{"id":7,"situation":[0.5],"options":[{"name":"a","features":[1]},`
  + `{"name":"b","features":[2]}],"lottery":{"tickets":[0,40],"total":40},"chosen":1,"reward":2.5}`

test "a logged decision is one line of JSON" {
  entry = json.decode<Decision>(record)
  expect entry.option().name == "b" and entry.reward == 2.5
  expect json.encode(entry) == record
}

test "a record that breaks the log's rules is refused" {
  (sound, broken) = each(
    (`"total":40`, `"total":41`),
    ("[0,40]", "[-1,41]"),
    ("[0,40]", "[0,39,1]"),
    (`"chosen":1`, `"chosen":0`),
    (`"chosen":1`, `"chosen":2`),
    (`"name":"b"`, `"name":"a"`),
  )

  expect json.try_decode<Decision>(record.replace(sound, broken)) is none
}

const non_numbers: List<Text> = [`"NaN"`, `"Infinity"`, `"-Infinity"`]

test "a record with a NaN or an infinity is refused" {
  (sound, pattern) = each(("[0.5]", "[?]"), ("[1]", "[?]"), ("[2]", "[?]"), ("2.5", "?"))
  expect json.try_decode<Decision>(record.replace(sound, pattern.replace("?", "3"))) is not none

  odd = non_numbers[each(0..non_numbers.size)]
  expect json.try_decode<F64>(odd) is some(number) and not number.is_finite()
  expect json.try_decode<Decision>(record.replace(sound, pattern.replace("?", odd))) is none
}

test "a saved bandit that breaks its rules is refused" {
  saved = json.encode(played(3))
  (sound, broken) = each(
    (`"reward":`, `"ignored":`),  // These decisions could then be learned from again.
    (`"next_id":3`, `"next_id":2`),
    (`"regularization":1`, `"regularization":0`),
    (`"exploration":"1/20"`, `"exploration":"21/20"`),
    (`"option_size":2`, `"option_size":3`),
    (`"root":[[`, `"root":[[0,`),
  )

  expect saved.contains(sound)
  expect json.try_decode<Bandit>(saved.replace(sound, broken)) is none
}

// Puts other text in place of the number that starts at `start`.
fn with_number(saved: Str, start: Int, number: Str) -> Text {
  size = saved[start..].find_in(ascii_set(",]}")) else panic("a number is inside something")
  "{saved[..start]}{number}{saved[start + size..]}"
}

test "a saved bandit with a NaN or an infinity in place of any of its numbers is refused" {
  saved = json.encode(played(3))
  odd = non_numbers[each(0..non_numbers.size)]
  var tried = 0
  for at in 1..saved.size {
    if ":[,".has(saved[at - 1]) and (saved[at].is_digit() or saved[at] == '-') {
      expect json.try_decode<Bandit>(with_number(saved, at, odd)) is none
      tried += 1
    }
  }

  // The weights, the root, the situations, the options' features and the rewards are among them.
  expect tried > 6 + 21 + 3 + 12 + 2
}

test "a saved bandit whose root could overflow is refused" {
  saved = json.encode(played(3))
  start = (saved.find_bytes(`"root":[[`) else panic("it has a root")) + `"root":[[`.size
  expect json.try_decode<Bandit>(with_number(saved, start, "0.5")) is not none
  expect json.try_decode<Bandit>(with_number(saved, start, "1.7e308")) is none
}

test "a bandit with the most extreme numbers that it accepts still reads back" {
  regularization = each(5e-324, 1.0, F64.max_value())
  var original = Bandit(Settings { situation_size: 1, option_size: 2, regularization }, 1)
  if regularization >= 1.0 {
    choice = original.choose([-1e4 * regularization.sqrt()], pair)
    original.report(choice.id, F64.max_value())
  }

  expect json.encode(read_back(original)) == json.encode(original)
}

test "a saved bandit that runs out of ids refuses to choose, and still takes rewards" {
  last = Int.max_value() - 1
  saved = json.encode(played(0)).replace(`"next_id":0`, "\"next_id\":{last}")
  var player = json.decode<Bandit>(saved)
  expect player.choose([0.5], pair).id == last
  expect player.choose([0.5], pair) fails :overflow
  expect player.report(last, 1.0) succeeds
}

// Features this large soon make the model keep extra digits.
fn play_large(edit player: Bandit, rounds: Size) {
  var world = random.new(player.next_id)
  for round in 0..rounds {
    player.report(player.choose([1e4 * world.float()], pair).id, world.float())
    if round % 10 == 0 { player.fade(0.999) }
  }

  _ = player.remove_before(player.next_id)
}

test "a save keeps the model's extra digits" {
  var original = played(0)
  play_large(edit original, 200)
  expect json.encode(original).contains(`"lows":[[`)
  var restored = read_back(original)
  play_large(edit original, 20)
  play_large(edit restored, 20)
  expect json.encode(restored) == json.encode(original)
}

test "a save whose extra digits are damaged is refused" {
  var player = played(0)
  play_large(edit player, 200)
  saved = json.encode(player)
  start = (saved.find_bytes(`"lows":[[`) else panic("it has lows")) + `"lows":[[`.size
  expect json.try_decode<Bandit>(with_number(saved, start, "0")) is not none
  for damage in non_numbers + ["1.7e308", "0,0", "0],[0"] {
    expect json.try_decode<Bandit>(with_number(saved, start, damage)) is none
  }
}
