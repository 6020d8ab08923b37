// Judges every position that any game could reach, in herds of the real sizes. A verdict is proved
// to be right, so this only looks for a position that has none, where `judge` would panic.
// For a longer search than the gate's: stet run test/positions.stet -- 100
import random { Rng }
import /src/chain { Chain }
import /src/meadow { Direction, Meadow, Scale }
import /src/verdict { judge }

// A few swims leave a herd as open as it's dealt, and many bunch it up.
fn stirred_herd(scale: Scale, edit rng: Rng) -> Meadow {
  var meadow = Meadow.scatter(scale, edit rng)
  for _ in 0..rng.below(60) {
    meadow.swim(rng.below(scale.seahorses), Direction.all[rng.below(6)]) catch _ { continue }
  }

  meadow
}

// A position is the chain's end and the set of seahorses in it, with a bit for each.
fn judge_from(chain: Chain, used: Int, edit seen: Set<(Int, Int)>) {
  _ = judge(chain)
  for link in chain.choices() {
    now_used = used | (1 << link)
    if seen.has((link, now_used)) { continue }
    seen.add((link, now_used))
    judge_from(chain.extended(link), now_used, edit seen)
  }
}

fn main() {
  herds_of_each_size = match Env.args() {
    [count] => count.to_int() else panic("the argument is a number of herds")
    else => 5
  }

  for scale in Scale.all {
    var rng = random.new(1), positions = 0
    for _ in 0..herds_of_each_size {
      var seen = Set<(Int, Int)>()
      judge_from(Chain(stirred_herd(scale, edit rng).reach()), 0, edit seen)
      positions += seen.size
    }

    Console.print("{scale.name}: {positions} positions")
  }
}
