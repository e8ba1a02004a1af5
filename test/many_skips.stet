// Times a long log that has a long skip before each decision. It wouldn't finish if a call walked
// through the skipped ids, or if a report or a reader compared each decision with every other.
import bandit { Bandit, Settings }
import bytes
import ../tests/shared/offers { only }

data LostDecisions {}

const decisions = 1_000_000

fn main() {
  var original = Bandit(Settings { situation_size: 0, option_size: 0 }, seed: 1)
  options = [only]

  start = Clock.monotonic()
  for _ in 0..decisions {
    original.skip_to(original.next_id + (1 << 42))
    _ = original.choose([], options)
  }

  chosen = Clock.monotonic()
  var player = bytes.try_decode<Bandit>(bytes.encode(original)) else fail LostDecisions {}
  restored = Clock.monotonic()
  for entry in original.log { player.report(entry.id, 1.0) }
  reported = Clock.monotonic()

  Console.print("{chosen - start} to skip and choose {decisions.with_commas()} times")
  Console.print("{restored - chosen} to save the bandit and read it back")
  Console.print("{reported - restored} to report the rewards")
  if player.remove_before(player.next_id).count(entry => entry.reward == 1.0) != decisions {
    fail LostDecisions {}
  }
}
